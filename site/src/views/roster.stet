// A card for each narwhal, which lists what it has, and can be dragged to another place in the
// line.
import extra/sortable { Sortable }
import ../rules/setup { Narwhal }
import ../state/screen
import ../state/trial
import ./hand { Hand }
import ./thing { Thumbnail }

pub view Roster() {
  // The leader is on the right, so that's where the list begins.
  <div class="roster" dir="rtl">
    <Sortable
      items={trial.setup.line}
      id={narwhal => narwhal}
      name={narwhal => Text(narwhal.label)}
      label="The line, from its leader"
      flow={if screen.is_narrow { :down } else { :across }}
      on.move={trial.move(value.id, value.to.index)}
    >
      view row(narwhal) { <Card narwhal={narwhal}/> }
    </Sortable>
  </div>
}

view Card(narwhal: Narwhal) {
  live forms = trial.swim.load_of(trial.setup.rank_of(narwhal)).map(piece => piece.form)

  <div class="name-card" dir="ltr">
    <strong><Hand text={narwhal.label}/></strong>
    if @forms.is_empty() {
      <div class="bare"><Hand text="nothing on"/></div>
    } else {
      // A mouse can ask for one thing's name, and the keyboard gets them all at once.
      names = @forms.map(form => form.label).join(", ")
      <div class="load" class.crowded={@forms.size > 8} tabindex="0" data-tip={names}>
        <span class="sr-only">{names}</span>
        for form in @forms {
          <span data-tip={form.label}><Thumbnail form={form}/></span>
        }
      </div>
    }
  </div>
}
