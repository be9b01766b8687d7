# Narwhals in Single File

Dress five narwhals in hats and research gear, and send them through a narrowing crack in the ice.
Whatever is too wide pops off onto the tusk behind, and a scientist explains it all as natural
behavior.

The page is HTML and SVG, written in Stet. Stet's pages are experimental, and this one has only been
tried in Chromium.

    stet run --watch    # serves it at http://127.0.0.1:8080
    stet test           # needs Node 22.15 or later, and Chromium
    stet prove
    stet release        # writes the site to site/dist

## Using it

- Drag things from the margin onto a narwhal, or choose a thing and then a narwhal, by click, tap or
  keyboard. Drag a thing away to take it off. A finger has to rest on a thing to drag it.
- Drag the name cards to rearrange the line, and press **Let them swim!** Point at a card's pictures,
  or Tab to them, to see their names.
- Drag along the map to wind the swim back and forth. Each number from 1 to 9999 is a different crack,
  and any other is refused with that range.
- **Experiments** gives you something to aim for. They're described below.
- The address holds the crack, the line and the outfits, so a link repeats a trial. The browser keeps
  the last seven theories, and which of the eleven reactions you've found.
- A theory's **Show me** brings back the swim behind it. That's described below too.
- Observations note every pass, theft, reaction and stranding, newest first. A pass or a theft whose
  excuse has been given already in that swim is noted without it.

## The rules

**Proved,** for every outfit, line and crack:

- Nothing vanishes. Each thing sets off at its own width, on the narwhal that it was given to. At every
  moment a swim holds exactly the items that were handed out, and at the finish each is on a narwhal
  or stranded on the ice.
- Whatever is on a narwhal is no wider than the room where it is. Whatever came off was wider than
  the room where it came off, unless it was stolen.
- A thing stays on its narwhal until it comes off, and slides at most 1 cm for each that they swim.
- What pops off lands on the next narwhal in line, and only what the last one loses is stranded. A
  stranded thing stays stranded, in the same form and size.
- Only steel is stolen, and it lands on the narwhal that has the magnet. It comes from a neighbor,
  unless the magnet has become an electromagnet. The magnet itself never leaves its narwhal.
- A thing only gets narrower when it has popped off and is speared, and then by the amounts below. It
  only changes form by one of the eleven reactions, whose cause is on the same narwhal.
- Dressing the narwhals never changes the line or the crack, and moving one never changes an outfit.
- Pausing a swim, or winding it either way, leaves it just as if it had been swum straight through.
- Making a crack and swimming it always end, and nothing in rules/ can panic, even on a damaged link.
  No crack has less than 66 cm of room.

The room is the width of the water at that spot. The proofs have these limits:

- They're about the rules' numbers, and suppose that memory doesn't run out. They don't cover the
  picture, the notes or the controls, which aren't proved free of panics.
- They take the room, each narwhal's position and the tables of items and reactions as given.
- They say when a theft or a reaction may happen, and not that it does.
- They don't rule out a crumpled thing swelling back to its full width.

**Only tested:**

- In all 9999 cracks, the room is the water between the walls' corners, and each squeeze is tighter
  than the last.
- The picture agrees with the numbers, and each drawing is as wide as the rules say.
  - A thing is measured at its widest part. In 40 sample swims, the rest of its ink never crosses a
    sloping wall by more than 4 cm, which is about three pixels.
  - In 200 sample swims, whatever pops off is touching one wall, and within 1 cm of the other.
  - All 17 forms that can pop off are measured against the walls on the screen, fresh and crumpled, on
    a desktop and a phone. That's in crack 153.
- Nothing leaves the picture, in sample swims. All twelve things that can be stranded are in sight
  on a desktop, and at five sizes of phone and tablet, though a short screen may have to be scrolled.
- A link gives the result that it gave in the first version. rules/links.tests has checksums of every
  crack's walls and of one swim in each, and five links in full, which are also opened on the page.
- How often the last narwhal ends up as a kebab, with three things or more and more than anyone else.
  It's 76% of the deals of **Surprise me**, which hands out ten things and favors the front. With
  things handed out evenly, it's 40% for five things, 70% for eight and 78% for twelve. Each figure
  is from 1000 swims, in cracks 1 to 1000.
- That reactions and thefts do happen and when, how far things swell, the log of a swim and the notes
  that are made from it, reading and writing links, and all the controls.

**Decided by the owner:**

- The kebab rates stay as they are.
- A crowded tusk may hide a thing that its card shows, as it does the hat at the end of
  `?trial=357-dbcae-deaaaaceeadaecce`.
- The picture keeps its size, so a short screen may have to be scrolled.
- Tests are enough for what's listed above as only tested.
- Saved theories that were edited into a shape that the page never writes may be set aside whole.
- Two tabs that finish within a few hundredths of a second may lose one of their two theories.

**Decided here,** where the brief is silent:

- Spearing crumples a thing to 92% of its width, or else it would be too wide for every narwhal in
  turn. The last narwhal packs things to 54%. Crumpling stops at 60 cm.
- A stranded thing skids along the ice and stops beside the finish, so that it stays in sight. Its
  label keeps clear of it, which is tested for all twelve things that can be stranded.
- There's one of each item, and no limit to what a narwhal can carry.
- Things react when they're on the same narwhal, and neither is used up.
- The magnet takes one steel thing at a time from a neighbor, whether or not it fits where it is.
  Once it has met the battery, it reaches the whole line.
- Picking a thing up, or changing the line or the crack, calls the narwhals back to the start.
- A thing that's dropped within 16 pixels of where it was picked up keeps its wearer, unless a scroll
  has brought a narwhal under it.
- Finishing a different trial crosses out the last theory, and repeating one confirms it. The
  scientist avoids old ideas, so one result may get different theories on different days.
- Tabs share one list of theories, but each one's "Aha!" is about its own swim.

## The experiments

**Experiments** lists six, to open in any order. Each has a crack, a kit and goals for the finish, and
all but the first have a thing that a narwhal has signed for. The line is free, and these are the terms:

- The crack is fixed, and only the kit is worn.
- A signed thing starts on its signer. It comes off in the swim as usual.
- A narwhal starts with one thing at most, or two in experiment 6.
- The whole kit is worn before the swim can be played or wound.

Whatever would break a term is refused with its reason, and changes nothing. **Surprise me** deals the
whole kit within the terms, and **Undress all** leaves the signed thing. **Free swim** leaves the
experiment, keeping the crack, the line and the outfits. **Undo** stops at the last opening or leaving,
unless it was **Show me** that left.

At the finish, each goal is ticked, or crossed with what happened instead. If a swim ticks them all, the
experiment is stamped "Published!". The browser keeps the stamps, tabs share them, and a later failure
removes none.

A link such as `?experiment=2&trial=…` holds an experiment, even half dressed, and `?experiment=2` opens
it fresh. One with an unknown experiment, or whose trial breaks the terms, opens as a free swim, with a
warning.

**These must always hold:**

- An experiment is published exactly when a swim in it has finished, having kept all its terms and met
  all its goals.
- Every experiment can be published.
- A trial gives the same result in or out of an experiment, and old links keep their results.

**Proved,** for every experiment, outfit and line:

- A swim in an experiment keeps its terms, and doesn't leave the start until the whole kit is worn.
- A setup is refused only if it breaks a term. Rearranging the line never does, and nor does taking
  off a thing that wasn't signed for.
- A swim earns a stamp exactly when it's in that experiment, has finished, has kept the terms and has
  met every goal. A goal is met exactly when the things are in the form and the place that it asks for.
- In an experiment or out of one, a swim is the same as a plain swim of its crack, line and outfits.

Those proofs take the table of experiments as given, and have the same limits as the ones above.

**Only tested:**

- Every experiment can be published. A trial for each is swum, in the rules and on the page.
- That the page hands in a finished swim for its stamp, and that stamps are saved, shared and kept.
- That **Surprise me** deals the whole kit within the terms. A deal is checked as any change is.
- The table of experiments, the scientist's wording, the links, **Undo** and the other controls.

**Decided here,** where the ticket was silent:

- A goal that names no place, such as "Glove inflated" or "Tutu undyed", is met even on the ice.
- A published experiment shows its stamp whenever it's open. Beside a crossed goal, it says "Published
  earlier" instead.
- Choosing the experiment that's already open starts it afresh. **Free swim** calls the narwhals back
  to the start, and so does picking a thing up, even if where it's put is then refused.
- A link that opens as a free swim keeps its trial, if that can be read, and the address drops the
  experiment.
- On a phone, the terms and goals are just above the swim's buttons, so that those stay by the line.

## A theory's evidence

Each theory, standing or crossed out, has a **Show me** button, unless it's theory 0 or its saved trial
can't be read. It stops any swim, brings back that theory's crack, line and outfits, and shows the
narwhals at the finish. The cards, the observations, the address and **Copy link** follow, and "Aha!"
gives that theory's idea. If the picture is out of sight, the page scrolls to it.

It's only a look, and so is winding partway back and finishing again. Going back to the start and
finishing counts as a swim. If a look changed the crack, the line or the outfits, one **Undo** brings
the earlier ones back, at the start.

**These must always hold:**

- **Show me** shows exactly the ending that the theory's swim had.
- Looking never changes the theories.

**Proved,** for every outfit, line and crack:

- When a theory is written or confirmed, it holds that swim's trial: its crack, line and outfits.
- A trial that's been written down never reads back as a different one.
- A trial has just one ending, however it's paused or wound, in an experiment or out of one.
- That ending stays in the open experiment exactly when the trial keeps the terms, with the whole kit
  worn.
- The step that brings back the ending writes no theory and saves nothing.

Those proofs have the same limits as the ones above.

**Only tested:**

- That a theory keeps its trial as later ones are written, and that the saved trial can always be read.
- That the page shows the ending of the theory whose button was pressed.
- That the rest of a look leaves the theories and the stamps alone. That's whatever else the button
  does, and winding partway back and finishing again.
- "Aha!", the scrolling, **Undo**, and theories from another tab.

**Decided by the owner:**

- A look stays in the open experiment only if its trial keeps all the terms, with the whole kit worn.
  Otherwise it's shown as a free swim, and the page says so.
- **Undo** then goes back into the experiment.
- A look isn't a swim, so it publishes nothing. If it meets every goal of an experiment that has no
  stamp yet, the page says "Swim it to publish".
- A theory doesn't record an experiment, so a look never opens one.

**Decided here,** where the ticket was silent:

- The page also scrolls if only part of the picture or its cards is hidden, and no further than it has to.

## Presses, swipes and drops

A finger winds the swim by tapping the map, or once it has slid more than 16 pixels along it. A touch
that scrolls the page leaves the swim alone, playing or still.

A crack's number that's been typed is taken or refused by the next press or drag, as if by Enter, and
then that does its job, once. It's taken as a press lifts, or as a drag begins.

For one second after **Show me** is clicked or tapped, another click or tap within 16 pixels of that
spot on the screen does nothing. Anywhere else, or later, it works as usual.

**These must always hold,** and are only tested:

- Scrolling never changes the swim, the theories or the stamps.
- A swim is always in the crack whose number is showing, unless another is being typed.
- A thing goes to the narwhal that it's dropped on, even if the page has scrolled during the drag, with
  the 16 pixels' allowance for one that has barely moved.

**Decided here,** where the ticket was silent:

- A touch on the map that only stops a coasting page counts as a tap.
- A scroll leaves a number half typed, and so does a press in its own field.
- **Hold still** takes a typed number, and leaves the narwhals still at the new crack's start.
- The 16 pixels of a drop are measured on the screen. They don't apply if a scroll of more than that
  has brought a narwhal under the thing.
- After **Show me**, a press is judged by where and when it begins. One that's ignored drags nothing,
  though it can scroll, and it doesn't start another second. Keys neither start one nor are ignored.

## The code

| In site/src | Has |
|-|-|
| rules/ | The wardrobe, the crack, the swim and the experiments, with the claims. Start at swim.stet, and then continuity.stet and attempt.stet. |
| notes/ | What the scientist says about a swim or an experiment. |
| ink/ | The drawings, where they go, and the handwriting, which is pen strokes and not a font. |
| state/ | The page's vars, and what changes them. |
| views/ | The markup and its styles. |

Of Stet's parts, it uses the look, extra/sortable and its dragging, extra/undo, dialog, toasts and
tooltips. The wardrobe isn't a sortable board, since things are dropped on a picture and have no order.
It leaves out widgets/shortcuts, since Escape is its only shortcut, and extra/data_table, since the
list of experiments is six buttons, with no columns.
