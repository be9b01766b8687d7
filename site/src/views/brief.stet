// The open experiment's terms and goals, which are marked at the finish.
import ../notes/wording
import ../rules/experiments { Experiment }
import ../rules/goals { Goal }
import ../rules/terms
import ../state/journal
import ../state/trial
import ./hand { Hand }
import ./stamp { Stamp }

pub view Brief(experiment: Experiment) {
  <section class="brief">
    <div>
      <header>
        <h2><Hand text={wording.heading(experiment)}/></h2>
        <Standing experiment={experiment}/>
      </header>
      <ul class="terms" aria-label="Terms">
        for term in wording.terms_of(experiment) { <li><Hand text={term}/></li> }
      </ul>
    </div>
    <div>
      <ul class="goals" aria-label="Goals at the finish" aria-live="polite">
        for goal in experiment.goals() key goal { <Aim goal={goal}/> }
      </ul>
      if not trial.is_over { <Readiness experiment={experiment}/> }
    </div>
  </section>
}

// Beside a crossed goal, the stamp would seem to be for the swim that missed it.
view Standing(experiment: Experiment) {
  live has_missed = trial.is_over and not experiment.goals().all(goal => goal.is_met(trial.swim))

  <div aria-live="polite">
    if journal.published.has(experiment) {
      if @has_missed { <Hand text="Published earlier"/> } else { <Stamp/> }
    } else if trial.is_over and not @has_missed {
      <Hand text="Swim it to publish"/>
    }
  </div>
}

view Aim(goal: Goal) {
  <li>
    if not trial.is_over {
      <span class="box"></span>
      <Hand text={wording.aim(goal)}/>
    } else if goal.is_met(trial.swim) {
      <Mark name="Ticked" path="M2 8Q5 10 7 14Q11 4 19-2"/>
      <Hand text={wording.aim(goal)}/>
    } else {
      <Mark name="Crossed" path="M0 0Q9 7 16 16M16-1Q7 7 0 17"/>
      <Hand text="{wording.aim(goal)}."/>
      " "
      <span class="instead"><Hand text={wording.instead_of(goal, trial.swim)} is_fresh/></span>
    }
  </li>
}

view Mark(name: Str, path: Str) {
  <svg class="box" data-mark={name} viewBox="0 0 16 16" aria-hidden="true"><path d={path}/></svg>
  <span class="sr-only">"{name}: "</span>
}

// The longest wording is there unseen, to hold the picture still while the narwhals are dressed.
view Readiness(experiment: Experiment) {
  live unworn = terms.unworn(experiment, trial.setup)
  live at_first = terms.unworn(experiment, terms.opening_setup(experiment))

  <div class="readiness">
    <p class="spacer"><Hand text={wording.still_to_be_worn(@at_first)}/></p>
    if @unworn.is_empty() {
      <p><Hand text="The whole kit is on."/></p>
    } else {
      <p class="waiting"><Hand text={wording.still_to_be_worn(@unworn)}/></p>
    }
  </div>
}
