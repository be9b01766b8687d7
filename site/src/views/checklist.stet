// The reactions that have been seen, with a clue to each of the others.
import ../notes/observations
import ../rules/reactions { Reaction }
import ../state/notebook
import ./hand { Hand }
import ./thing { Thumbnail }

pub view Checklist() {
  <section class="checklist">
    <h2><Hand text="New to science: {notebook.discoveries.size} of {Reaction.all.size}"/></h2>
    <ul>
      for reaction in Reaction.all {
        if notebook.discoveries.has(reaction) {
          <li class="seen">
            <Thumbnail form={reaction.after}/><Hand text={observations.account_of(reaction)}/>
          </li>
        } else {
          <li><span class="blank"></span><Hand text="{reaction.cause.form.label} + ?"/></li>
        }
      }
    </ul>
  </section>
}
