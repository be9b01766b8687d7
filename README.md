# Narwhals in Single File

This page is a toy. You dress five narwhals in hats and research gear, and send them through a
narrowing crack in the ice. Whatever is too wide pops off onto the tusk behind, and a scientist
explains it all as natural behavior.

It's made of HTML and SVG, and written in Stet. Stet's pages are experimental, and this one has only
been tried in Chromium.

## Running it

You need Stet, and Node 22.15 or later. From this folder, start the page:

    stet run --watch

1. Open <http://127.0.0.1:8080/?trial=153-abcde-a___c_bc________>. Agnes leads in a sombrero, Bjorn
   has a hot kettle, and Clive has a tutu and a rubber glove.
2. Press **Let them swim!** The swim takes about 20 seconds, and **To the end** skips the wait.
3. Edmund comes out last, with the tutu, the sombrero, an inflated glove and the kettle. In a
   browser that hasn't been here before, the scientist writes "Aha! The narwhal at the back is the
   pod's larder."

Now drag something else from the margin onto a narwhal, or drag the name cards into another order,
and let them swim again.

`stet test` runs the tests, which need Chromium and take several minutes. `stet prove` checks the
proofs, and `stet release` writes the site to site/dist.

## The rules

A *trial* is a crack, an order for the line and a set of outfits. The *room* at a spot in the crack
is the width of the water there. A rule that's marked *(always)* must hold through any later change.

### Dressing and lining up

- There's one of each thing, and no limit to what a narwhal can carry.
- Drag a thing from the margin onto a narwhal, or choose the thing and then the narwhal, by click,
  tap or key. Drag it away to take it off. A finger has to rest on a thing to drag it.
- A thing goes to the narwhal that it's dropped on, even if the page has scrolled during the drag
  *(always)*. But if it's dropped within 16 pixels of where it was picked up on the screen, it keeps
  its wearer, unless a scroll of more than 16 pixels has brought a narwhal under it.
- Drag the name cards to rearrange the line. Point at a card's pictures, or Tab to them, to see
  their names.
- Dressing the narwhals never changes the line or the crack, and moving one never changes an outfit.
- Picking a thing up calls the narwhals back to the start, even if where it's put is then refused.
  So does changing the line or the crack.
- **Surprise me** hands out ten things, and favors the front of the line.

### Choosing a crack

- Each number from 1 to 9999 is a different crack, and any other is refused with that range.
- Each squeeze in a crack is tighter than the last, and no crack has less than 66 cm of room.
- A swim is always in the crack whose number is showing, unless another is being typed *(always)*.
- A typed number is taken or refused, as if by Enter, as the next press lifts or the next drag
  begins. That press or drag then does its own job, once, so **Hold still** leaves the narwhals
  still at the new crack's start. A scroll leaves the number half typed, and so does a press in its
  own field.

### The swim

- Nothing vanishes. Each thing sets off at its own width, on the narwhal that it was given to, and
  finishes on a narwhal or stranded on the ice.
- A thing pops off exactly when it's wider than the room where it is. Until it pops off or is
  stolen, it stays on its narwhal, and slides at most 1 cm for each that they swim.
- What pops off is speared by the next narwhal in line, and only what the last one loses is
  stranded. A stranded thing stays so, in the same form and size.
- Only spearing a thing that has popped off makes it narrower. That crumples it to 92% of its width,
  or else it would be too wide for every narwhal in turn. The last narwhal packs things to 54%, and
  crumpling stops at 60 cm.
- A thing only changes form by one of the eleven reactions. Two things react when they're on the
  same narwhal, and neither is used up.
- The magnet steals only steel, one thing at a time, whether or not that fits where it is. It takes
  from a neighbor, until the battery makes it an electromagnet, which reaches the whole line. What
  it steals lands on its own narwhal, and the magnet never leaves that narwhal.
- A trial has just one ending, in an experiment or out of one *(always)*. Pausing a swim, or winding
  it either way, leaves it just as if it had been swum straight through.

The last narwhal ends up as a *kebab*, with three things or more and more than anyone else, in 76%
of the deals of **Surprise me**. With things handed out evenly, it's 40% for five things, 70% for
eight and 78% for twelve.

### The picture and the map

- The picture agrees with the numbers, so a thing comes off just when it looks too wide. Each
  drawing is as wide as the rules say, measured at its widest part.
- Nothing leaves the picture. A stranded thing skids along the ice and stops beside the finish, and
  its label keeps clear of it.
- A crowded tusk may hide a thing that its card shows, as it does the hat at the end of
  `?trial=357-dbcae-deaaaaceeadaecce`.
- The picture keeps its size, so a short screen may have to be scrolled.
- Drag along the map to wind the swim back and forth. A finger winds it by tapping the map, or once
  it has slid more than 16 pixels along it. A touch on the map that only stops a coasting page
  counts as a tap.
- Scrolling never changes the theories, the stamps or the swim, playing or still *(always)*.

### Observations and theories

- Observations note every pass, theft, reaction and stranding, newest first. A pass or a theft whose
  excuse has been given already in that swim is noted without it.
- Finishing a different trial crosses out the last theory, and repeating one confirms it. The
  scientist avoids old ideas, so one result may get different theories on different days.
- A theory holds the trial that it's about. Each one, standing or crossed out, has a **Show me**
  button, unless it's theory 0 or its saved trial can't be read.

### Looking at a theory's evidence

- **Show me** stops any swim, brings back the theory's trial, and shows exactly the ending that its
  swim had *(always)*. The cards, the observations, the address and **Copy link** follow, and "Aha!"
  gives that theory's idea.
- If any of the picture or its cards is hidden, the page scrolls to them, and no further than it has
  to.
- That's only a *look*, and so is winding partway back and finishing again. A look publishes
  nothing, and it never changes the theories *(always)*. Going back to the start and finishing
  counts as a swim.
- A theory doesn't record an experiment, so a look never opens one. It stays in the open experiment
  exactly when its trial keeps all the terms, with the whole kit worn. Otherwise it's shown as a
  free swim, and the page says so.
- If a look meets every goal of an experiment that has no stamp yet, the page says "Swim it to
  publish".
- If a look changed the trial or left an experiment, one **Undo** brings back what was there, with
  the narwhals at the start.
- For one second after **Show me** is clicked or tapped, another press within 16 pixels of that spot
  on the screen is ignored. A press is judged by where and when it begins, and keys neither start
  that second nor are ignored.
- An ignored press works no control, drags nothing and doesn't start another second. It can still
  scroll, and it takes a typed number if it lands on a button.

### Experiments

**Experiments** lists six, to open in any order, and every one can be published *(always)*. Each has
a crack, a kit and goals for the finish, and all but the first have a thing that a narwhal has
signed for. These are the terms:

- The crack is fixed, and only the kit is worn.
- A signed thing starts on its signer, though it comes off in the swim as usual.
- A narwhal starts with one thing at most, or two in experiment 6.
- The whole kit is worn before the swim can be played or wound.

Whatever would break a term is refused with its reason, and changes nothing. No other trial is
refused, so you can always rearrange the line, or take off a thing that wasn't signed for.
**Surprise me** deals the whole kit within the terms, and **Undress all** leaves the signed thing
on. On a phone, the terms and goals are just above the swim's buttons, so that those stay by the
line.

At the finish, each goal is ticked, or crossed with what happened instead. A goal is met when the
things are in the form and the place that it asks for. One that names no place, such as "Glove
inflated" or "Tutu undyed", is met even on the ice.

An experiment is stamped "Published!" exactly when a swim in it has finished, having kept all its
terms and met all its goals *(always)*. A later failure removes no stamp. The stamp shows whenever
its experiment is open, except that beside a crossed goal the page says "Published earlier".

Choosing the experiment that's already open starts it afresh. **Free swim** leaves it, keeping the
trial, and calls the narwhals back to the start. **Undo** stops at the last opening or leaving,
unless it was a look that left.

### Links, and what the browser keeps

- The address holds the trial, so a link repeats it. An old link keeps its result *(always)*.
- A link such as `?experiment=2&trial=…` holds an experiment too, even half dressed, and
  `?experiment=2` opens it fresh.
- A link with an unknown experiment, or whose trial breaks the terms, opens as a free swim, with a
  warning. It keeps its trial, if that can be read, and the address drops the experiment.
- The browser keeps the last seven theories, the stamps, and which of the reactions you've found.
- Tabs share the theories and the stamps, but each tab's "Aha!" is about its own swim. Two tabs that
  finish within a few hundredths of a second may lose one of their two theories.
- Saved theories that were edited into a shape that the page never writes may be set aside whole.

## What's proved

These hold for every trial and every experiment:

- **The swim.** The rules under [The swim](#the-swim) are proved, within the limits below. They say
  that nothing vanishes at any moment, when a thing comes off and where it lands, how it may shrink,
  react or be stolen, and that a trial has one ending. The least room of 66 cm is proved too.
- **Dressing.** Dressing the narwhals leaves the line and the crack alone, and moving one leaves the
  outfits alone.
- **The terms.** A swim in an experiment keeps its terms, and a trial is refused only if it breaks
  one. Rearranging the line never breaks one, and nor does taking off a thing that wasn't signed
  for.
- **The stamps.** A goal is met, and a swim earns a stamp, exactly when the rules above say.
- **The theories.** When a theory is written or confirmed, it holds that swim's trial. A trial
  that's been written down never reads back as a different one.
- **Looks.** The step that brings back an ending writes no theory and saves nothing. That ending
  stays in the open experiment exactly when the rules above say.
- **No crashes in the rules.** Making a crack and swimming it always end, and nothing in
  site/src/rules can panic, even on a damaged link.

The proofs have these limits:

- They're about the rules' numbers, and suppose that memory doesn't run out. They don't cover the
  picture, the notes or the controls, which aren't proved free of panics.
- They take the room, each narwhal's position, and the tables of things, reactions and experiments
  as given.
- They say when a theft or a reaction may happen, and not that it does, or that thefts come one at a
  time.
- They don't rule out a crumpled thing swelling back to its full width.

## What's only tested

These parts have tests and no proofs, which is enough for this project:

- **The cracks.** In all 9999, the room is the water between the walls' corners, and each squeeze is
  tighter than the last.
- **The fit.** In 200 sample swims, whatever pops off is touching one wall, and within 1 cm of the
  other. In 40, no ink crosses a sloping wall by more than 4 cm, which is about three pixels. In
  crack 153, all 17 forms that can pop off are measured on the screen, fresh and crumpled, on a
  desktop and a phone.
- **Staying in sight.** Sample swims keep everything in the picture. All twelve things that can be
  stranded are clear of their labels, and are in sight on a desktop and at five sizes of phone and
  tablet.
- **What happens on the way.** Tests check that reactions and thefts do happen and when, how far
  things swell, and the log of a swim. Each kebab figure is from 1000 swims, in cracks 1 to 1000.
- **Links.** Tests read and write them. site/src/rules/links.tests has checksums of every crack's
  walls and of one swim in each, and five old links in full, which are also opened on the page.
- **Experiments.** Tests check their table, and publish each one, in the rules and on the page. They
  check that **Surprise me** deals within the terms, though each deal is also checked as any change
  is. They check that the page hands in a finished swim for its stamp, and that stamps are saved,
  shared and kept.
- **Theories and looks.** Tests check that a theory keeps its trial as later ones are written, that
  the saved trial can be read, and that **Show me** shows its own theory's ending, even another
  tab's. They check that the rest of a look, such as winding partway back, leaves the theories and
  the stamps alone.
- **The notes and the controls.** Tests check the scientist's wording, "Aha!", **Undo** and the
  other controls, and the rules about presses, typing, scrolling and drops.

## The code

| In site/src | Has |
|-|-|
| rules/ | The wardrobe, the crack, the swim and the experiments, with the claims. Start at swim.stet, and then continuity.stet and attempt.stet. |
| notes/ | What the scientist says about a swim or an experiment. |
| ink/ | The drawings, where they go, and the handwriting, which is pen strokes and not a font. |
| state/ | The page's vars, and what changes them. Start at trial.stet, and read presses.stet before you add a control. |
| views/ | The markup and its styles. |
| visit.tests | The devices, steps and questions that the page tests share. |

Of Stet's parts, it uses the look, extra/sortable and its dragging, extra/undo, dialog, toasts and
tooltips. The wardrobe isn't a sortable board, since things are dropped on a picture and have no
order. It leaves out widgets/shortcuts, since Escape is its only shortcut, and extra/data_table,
since the list of experiments is six buttons, with no columns.
