// The scientist's theories. Only the newest stands, and the rest are crossed out.
import json { Json }
import ../rules/code
import ../rules/setup { Setup }
import ../rules/swim { Swim }
import ./findings

const most_kept = 7

// `trial` is the code of the setup that it explains. The counts are read back from the browser, so
// they could be any Int.
pub data Theory { key number: Int, trial: Text, idea: Text, evidence: Text, replications: Int = 0 }
pub Theory is Json

// This is none if the saved trial can't be read.
pub fn Theory.setup(self) -> Setup? { code.decode(@trial) }

pub type Theories { pub readonly newest_first: List<Theory> = [] }
pub Theories is Json

pub fn Theories.new() -> Theories { Theories {} }

// The latest theory about this trial. It isn't the newest of all if another tab has swum since.
pub fn Theories.about(self, setup: Setup) -> Theory? {
  trial = code.encode(setup)
  @newest_first.first_where(theory => theory.trial == trial)
}

// Running the same trial again gives the same result, which confirms the theory.
pub fn Theories.explain(edit self, swim: Swim) {
  claim @newest_first.first() is some(theory) and theory.trial == code.encode(swim.setup)

  trial = code.encode(swim.setup)
  if @newest_first.first()?.trial == trial {
    @newest_first[0].replications = @newest_first[0].replications.saturating_add(1)
    return
  }

  written = @newest_first.first()?.number else 0
  (idea, evidence) = @fresh_idea(swim, written)
  @newest_first.insert(0, Theory { number: written.saturating_add(1), trial, idea, evidence })
  @newest_first.truncate(most_kept)
}

// Prefers an idea that isn't on the page, or else the one that was crossed out longest ago. After
// that it prefers a change of subject, and then the most interesting finding.
fn Theories.fresh_idea(self, swim: Swim, written: Int) -> (Text, Text) {
  used = @newest_first.map(theory => theory.idea)
  subjects = findings.of(swim).sorted_by(finding => finding.ideas.any(idea => used.first() == idea))
  var choices = List<(Text, Text)>()
  for finding in subjects {
    first = written.floor_mod(finding.ideas.size)
    for index in 0..finding.ideas.size {
      choices.push((finding.ideas[(first + index) % finding.ideas.size], copy finding.evidence))
    }
  }

  choices.min_by(((idea, _)) => -(used.find(idea) else most_kept))
    else panic("there's always a finding")
}
