// What the scientist remembers from one visit to the next.
import json { Json }
import storage
import ../notes/theories { Theories, Theory }
import ../rules/reactions { Reaction }
import ../rules/setup { Setup }
import ../rules/swim { Swim }

data Discoveries { names: List<Text> = [] }
Discoveries is Json

live saved_theories = storage.slot("narwhal-theories", Theories())
live saved_discoveries = storage.slot("narwhal-discoveries", Discoveries {})

pub live all_theories = @saved_theories.value.newest_first

pub live discoveries =
  Reaction.all.filter(reaction => @saved_discoveries.value.names.has(reaction.name))

pub fn theory_about(setup: Setup) -> Theory? { @saved_theories.value.about(setup) }

pub fn explain(swim: Swim) { @saved_theories.change(it => it.explain(swim)) }

pub fn look_for_discoveries(swim: Swim) {
  for entry in swim.log {
    if entry.event is :reacted(reaction, _) and not @discoveries.has(reaction) {
      @saved_discoveries.change(it => it.names.push(reaction.name))
    }
  }
}
