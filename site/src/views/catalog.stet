// The list of experiments, and the ways into and out of one.
import widgets/dialog
import ../notes/wording
import ../rules/experiments { Experiment }
import ../state/changes
import ../state/dressing
import ../state/journal
import ../state/trial
import ./hand { Hand }
import ./stamp { Stamp }
import ./thing { Thumbnail }

pub view ExperimentButtons() {
  var is_listing = false

  // What's in hand may not be in the kit.
  fn open(experiment: Experiment) {
    dressing.let_go()
    changes.open_experiment(experiment)
    @is_listing = false
  }

  // The button that was pressed is about to go, so the focus moves to its neighbor.
  fn leave() {
    changes.leave_experiment()
    Window.focus("experiments")
  }

  <div class="buttons modes">
    <button id="experiments" aria-haspopup="dialog" on.click={@is_listing = true}>
      <Hand text="Experiments"/>
    </button>
    if trial.experiment is not none {
      <button on.click={leave()}><Hand text="Free swim"/></button>
    }
  </div>
  if @is_listing {
    <Catalog on.choose={open(value)} on.close={@is_listing = false}/>
  }
}

view Catalog(on.choose: Experiment, on.close) {
  <dialog.Dialog aria-label="The scientist's experiments" on.close={on.close()}>
    <div class="buttons heading">
      <h2><Hand text="Published: {journal.published.size} of {Experiment.all.size}"/></h2>
      <button on.click={on.close()}><Hand text="Close"/></button>
    </div>
    <ol class="catalog">
      for experiment in Experiment.all {
        <li><Entry experiment={experiment} on.choose={on.choose(experiment)}/></li>
      }
    </ol>
  </dialog.Dialog>
}

view Entry(experiment: Experiment, on.choose) {
  <button class="plain" aria-current={trial.experiment == experiment} on.click={on.choose()}>
    <Hand text={wording.heading(experiment)}/>
  </button>
  if journal.published.has(experiment) { <Stamp/> }
  <span class="kit">
    for item in experiment.kit() { <Thumbnail form={item.form}/> }
  </span>
  <p><Hand text="{experiment.goals().map(wording.aim).join(". ")}."/></p>
}
