// A card for each narwhal, which lists what it has, and can be dragged to another place in the
// line.
import extra/sortable
import ../rules/setup { Narwhal }
import ../state/changes
import ../state/presses
import ../state/screen
import ../state/trial
import ./hand { Hand }
import ./thing { Thumbnail }

pub view Roster() {
  live board = sortable.board(
    [trial.setup.line.list()],
    narwhal => narwhal,
    narwhal => Text(narwhal.label),
    flow: if screen.is_narrow { :down } else { :across },
    on.move: changes.move(value.id, value.to.index),
  )

  task enter_number_at_lift {
    run while @board.holding is not none

    presses.enter_number()
  }

  // The leader is on the right, so that's where the list begins.
  <div class="roster" dir="rtl">
    <sortable.Column board={@board} index={0} label="The line, from its leader">
      view row(narwhal) { <Card narwhal={narwhal}/> }
    </sortable.Column>
  </div>
}

view Card(narwhal: Narwhal) {
  live forms = trial.swim.load_of(trial.setup.rank_of(narwhal)).map(piece => piece.form)

  <div class="name-card" dir="ltr">
    <strong><Hand text={narwhal.label}/></strong>
    if @forms.is_empty() {
      <div class="bare"><Hand text="nothing on"/></div>
    } else {
      // A mouse can ask for one thing's name, and the keyboard gets them all at once.
      names = @forms.map(form => form.label).join(", ")
      <div class="load" class.crowded={@forms.size > 8} tabindex="0" data-tip={names}>
        <span class="sr-only">{names}</span>
        for form in @forms {
          <span data-tip={form.label}><Thumbnail form={form}/></span>
        }
      </div>
    }
  </div>
}
