// The scientist's notes, below the picture.
import ../notes/observations
import ../state/trial
import ./hand { Hand }

pub view Observations() {
  live log = trial.swim.log
  live notes = observations.of(@log, trial.setup.line).reversed()

  <section class="observations">
    <h2><Hand text="Observations"/></h2>
    if @notes.is_empty() {
      <p class="aside">
        <Hand
          text={
            if trial.is_over {
              "Nothing happened. Remarkable."
            } else {
              "Nothing yet. Pencil ready. Feet cold."
            }
          }
        />
      </p>
    }
    <ol reversed>
      for note in @notes {
        <li>
          <Hand text={note.fact} is_fresh/> <span class="excuse">
            <Hand text={note.excuse} is_fresh/>
          </span>
        </li>
      }
    </ol>
  </section>
}
