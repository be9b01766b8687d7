// A card for each narwhal, which lists what it has, and can be dragged to another place in the
// line.
import extra/sortable { Sortable }
import ../rules/setup { Narwhal }
import ../state/trial
import ./hand { Hand }

pub view Roster() {
  // The leader is on the right, so that's where the list begins.
  <div class="roster" dir="rtl">
    <Sortable
      items={trial.setup.line}
      id={narwhal => narwhal}
      name={narwhal => Text(narwhal.label)}
      label="The line, from its leader"
      flow={:across}
      on.move={trial.move(value.id, value.to.index)}
    >
      view row(narwhal) { <Card narwhal={narwhal}/> }
    </Sortable>
  </div>
}

view Card(narwhal: Narwhal) {
  live labels =
    trial.swim.load_of(trial.setup.rank_of(narwhal)).map(piece => piece.form.label).join(", ")

  <div class="name-card" dir="ltr">
    <strong><Hand text={narwhal.label}/></strong>
    <small>
      <Hand text={if @labels.is_empty() { "nothing on" } else { @labels }}/>
    </small>
  </div>
}
