// The scientist's notes, below the picture.
import ../notes/observations
import ../notes/theories { Theory }
import ../state/changes
import ../state/notebook
import ../state/presses
import ../state/second_press
import ../state/trial
import ./hand { Hand }

pub view Observations() {
  live log = trial.swim.log
  live notes = observations.of(@log, trial.setup.line).reversed()

  <section class="observations">
    <h2><Hand text="Observations"/></h2>
    if @notes.is_empty() {
      <p class="aside">
        <Hand
          text={
            if trial.is_over {
              "Nothing happened. Remarkable."
            } else {
              "Nothing yet. Pencil ready. Feet cold."
            }
          }
        />
      </p>
    }
    <ol reversed>
      for note in @notes {
        <li>
          <Hand text={note.fact} is_fresh/>
          if note.excuse is some(excuse) {
            <span class="excuse"><Hand text={excuse} is_fresh/></span>
          }
        </li>
      }
    </ol>
  </section>
}

pub view Theories() {
  <section class="theories">
    <h2><Hand text="Theories"/></h2>
    <ol aria-live="polite">
      for index, theory in notebook.all_theories {
        <Entry theory={theory} is_crossed_out={index > 0}/>
      }
      <Entry theory={first_hunch} is_crossed_out={not notebook.all_theories.is_empty()}/>
    </ol>
  </section>
}

const first_hunch = Theory {
  number: 0,
  trial: "",
  idea: "A narwhal will keep whatever it is given.",
  evidence: "This should be a short study.",
}

view Entry(theory: Theory, is_crossed_out: Bool) {
  <li class={if is_crossed_out { "crossed-out" } else { "standing" }}>
    if is_crossed_out { <span class="sr-only">"Crossed out:"</span> }
    <p class="idea">
      <Hand text="{theory.number}. {theory.idea}" is_fresh is_crossed_out={is_crossed_out}/>
    </p>
    if not is_crossed_out {
      <p><Hand text={theory.evidence} is_fresh/></p>
      if theory.replications > 0 {
        times = theory.replications.saturating_add(1)
        <p class="excuse">
          <Hand text="Same result {times} times running. Science!" is_fresh/>
        </p>
      }
    }
    if theory.setup() is not none {
      <div class="buttons">
        <button
          aria-label="Show me theory {theory.number}"
          on.pointerup={second_press.mark(event.client_x, event.client_y)}
          on.click={show(theory)}
        >
          <Hand text="Show me"/>
        </button>
      </div>
    }
  </li>
}

// The scroll waits for the drawing, since the heading and the cards may change their height.
action show(theory: Theory) {
  restart if running

  if not presses.is_by_key { second_press.ignore_for_a_second() }
  changes.show_evidence(theory)
  await next_draw()
  Window.scroll_into_view("picture")
}
