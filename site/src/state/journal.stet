// The experiments that have been published. Each stamp is a record of its own, so two tabs that
// publish at the same moment can't lose each other's.
import json { Json }
import storage
import ../rules/attempt { Attempt }
import ../rules/experiments { Experiment }

data Stamp {}
Stamp is Json

live stamps = storage.records<Stamp>("narwhal-stamps")

pub live published = Experiment.all.filter(experiment => @stamps.all.has("{experiment.number}"))

pub fn submit(attempt: Attempt) {
  claim before publish(stamped) { attempt.publication() == stamped }
  claim if attempt.publication() is not none { publish called }

  if attempt.publication() is some(experiment) { publish(experiment) }
}

fn publish(experiment: Experiment) { @stamps.set("{experiment.number}", Stamp {}) }
