// What the scientist remembers from one visit to the next.
import storage
import ../notes/theories { Theories }
import ../rules/swim { Swim }

live saved_theories = storage.slot("narwhal-theories", Theories())

pub live all_theories = @saved_theories.value.newest_first

pub fn explain(swim: Swim) { @saved_theories.change(it => it.explain(swim)) }
