// The wardrobe in the margin, and the ways to get things from it onto a narwhal.
import ../rules/setup { Narwhal }
import ../rules/wardrobe { Item }
import ../state/dressing
import ../state/presses
import ../state/screen
import ../state/trial
import ./hand { Hand }
import ./thing { Thumbnail }

pub view Margin() {
  live offered = Item.all.filter(item => trial.experiment?.kit().has(item) else true)

  <aside id="margin" aria-label="Wardrobe">
    <h2><Hand text="Equipment"/></h2>
    <div class="shelves">
      for item in @offered { <Shelf item={item}/> }
    </div>
  </aside>
}

view Shelf(item: Item) {
  live wearer = trial.setup.wearer(item)

  <button
    id="shelf-{item.name}"
    class="plain shelf"
    class.in-use={@wearer is not none}
    aria-label={item.form.label}
    aria-pressed={dressing.held == item}
    data-tip="{item.form.width} cm. {item.hint}"
    on.pointerdown={dressing.begin_drag(item, event)}
    on.click={choose(item)}
  >
    <Thumbnail form={item.form}/>
    <Hand text={item.form.label}/>
    if @wearer is some(wearer) {
      <span class="wearer"><Hand text="for {wearer.label}"/></span>
    }
  </button>
}

// The focus goes on to the first lane, which scrolls that into sight. On a narrow screen, that
// would take a finger away from the narwhal that it has scrolled to, so there it's only done for a
// key.
fn choose(item: Item) {
  dressing.choose(item)
  if dressing.held == item and (presses.is_by_key or not screen.is_narrow) {
    Window.focus("give-to-{trial.setup.line[0].name}")
  }
}

// A strip over each narwhal, on which to drop the item that's in hand.
pub view Lanes() {
  <div class="lanes">
    for narwhal in trial.setup.line key narwhal {
      <div id="lane-{narwhal.name}" class="lane">
        if dressing.held is some(item) {
          <button
            id="give-to-{narwhal.name}"
            class="plain"
            class.aimed={dressing.target == narwhal}
            on.click={put_on(item, narwhal)}
          >
            <Hand text="Give to {narwhal.label}"/>
          </button>
        }
      </div>
    }
  </div>
  if dressing.held is some(item)
      and trial.setup.wearer(item) is not none
      and not dressing.drag.is_lifted {
    <div class="buttons take-off">
      <button on.click={put_on(item, none)}><Hand text="Back to the margin"/></button>
    </div>
  }
}

// The button that was pressed is about to go, so the focus returns to where the item came from.
fn put_on(item: Item, wearer: Narwhal?) {
  dressing.hand_to(wearer)
  Window.focus("shelf-{item.name}")
}

pub fn put_down() {
  if dressing.held is some(item) { put_on(item, trial.setup.wearer(item)) }
}

pub view DraggedItem() {
  if dressing.held is some(item) and dressing.drag.is_lifted {
    <div
      class="dragged"
      style.left="{dressing.drag.pointer.x}px"
      style.top="{dressing.drag.pointer.y}px"
    >
      <Thumbnail form={item.form}/>
    </div>
  }
}
