# Reviews

Every bug below has since been fixed, and README.md has the owner's answers to the questions.

## 2027-01-08, at 764f306

A second look at the same code, mostly at dressing, the crack's number and the experiments. Three small
bugs, all in the controls. None loses saved work. The earlier review's bug and questions, below, are
still open.

### Bug 1: after typing a crack's number, the first press of Swim again does nothing

- **Input.** Finish `?trial=153-abcde-a___c_bc________`. Type 42 over the crack's number, without
  Enter, and click or tap the words **Swim again**.
- **The right answer.** The narwhals swim crack 42. They do if the same is done before any swim, or if
  the press is on the button's edge, clear of its words.
- **What it did.** The crack became 42, but the narwhals stayed at the start until a second press. That
  happened every time, by mouse at 1280 by 800 and by finger at 390 by 800, and with **Carry on** too.
- **Show me can lose its click too.** At 1280 by 800, finish `?trial=357-dbcae-deaaaaceeadaecce`, type
  42, and click theory 1's **Show me**. The button moved 26 pixels during the click, and the page
  showed crack 42 at the start, in place of the ending in crack 357.

### Bug 2: on a touch screen, the map swims the old crack under the new number

- **Input.** At 390 by 800, open `?trial=153-abcde-a___c_bc________`. Type 42 over the crack's number,
  without Enter, and drag a finger along the map, which is just below, to its end.
- **The right answer.** Crack 42 is swum, as it is with a mouse, and Edmund ends with three things. The
  number beside the map should be that of the crack that's being swum.
- **What it did.** The page said "Crack no. 42", but swam crack 153. Edmund ended with four things, and
  theory 1 was written about that. The next tap, on the Theories heading, threw the ending away for
  crack 42 at the start.

### Bug 3: a thing that's dropped after scrolling goes to the wrong narwhal

- **Input.** In a window of 700 by 600, open `?trial=153-abcde-a___c_bc________`, and drag the wig over
  Agnes with the mouse. Turn the wheel 480 pixels down, which brings Dot under it, and let go without
  moving the mouse.
- **The right answer.** Dot gets the wig, since it was dropped on Dot.
- **What it did.** Agnes got it, though she had scrolled out of sight. Moving the mouse one pixel before
  letting go gives it to Dot.
- **In a wide window, it can take a thing off.** At 1280 by 560, open
  `?trial=153-abcde-a___c_bc_______e`, and scroll down 500 pixels. Drag the carrot onto the notes, turn
  the wheel back up until Clive is under it, and let go. It went from Edmund to the margin.

### What was tried

All on the released page in Chromium, with simulated touch. Nothing else was found.

- 436 random trials of the six experiments, 13 of which published. The ticks, the stamp, what happened
  instead, the close-up's legend and the theory's evidence all agreed with the cards, the inventory
  and the observations.
- 135 drags of a thing out of a finished picture, by mouse and finger. Cards moved by mouse, finger and
  key, also during a swim. A second finger during a drag, turning the phone during a swim, and Escape.
- Stamps through a reload or a closed tab just after the finish, storage that's blocked or cleared
  while the page is open, and Back after another tab has published. A reload within 20 ms asks first,
  and can lose the stamp if the player leaves anyway.
- Dark mode, forced colors, large text, an Arabic locale, a phone on its side, widths of 320 and 821,
  and **Copy link** from a subfolder.
- All sixteen things on a processor slowed four times, which took 20 s to swim. Memory stayed level
  over 150 swims.

## 2027-01-08, at e1ed4f6

One small bug, on touch screens. None was found in the rules, in **Show me** itself or in the
observations.

### Bug: a finger that scrolls the page from the map winds the swim, and can write a theory

- **Input.** On a touch screen of 390 by 800, finish `?trial=153-abcde-a___c_bc________` and then
  `?trial=21-edcba-_e______bc__d___`. Scroll down, and tap theory 1's **Show me**, which leaves the
  map just above the margin. Scroll back toward the theories with two swipes of about 130 pixels,
  straight up. Start both on the map, the first 40 pixels from the screen's left edge and the second 350.
- **The right answer.** The page scrolls, theory 1's ending stays, and theory 2 still stands. README.md
  says that it's a drag *along* the map that winds the swim, and that looking never changes the
  theories. This player has only looked and scrolled.
- **What it did.** The page scrolled, but the first swipe also sent the narwhals to the start, and the
  second to the finish. Theory 3 was written and theory 2 was crossed out.
- **One swipe is enough** to do harm. From the middle of the map, it replaces a look's ending and its
  "Aha!" with the halfway point. From the right end, on `?trial=9999-abcde-________________` at the
  start, it finishes a swim that nobody began, and writes a theory.

### For the owner to decide

- **Should one badly damaged theory hide the rest?** A saved trial that's empty or garbled only loses
  its button, as the ticket asks. If it's `null` or a number, the whole list goes, with no notice on
  the first screen, and the next swim is theory 1. The old text is kept under
  `narwhal-theories.unread`. The page never writes such a trial itself.
- **Does it matter that two tabs finishing together lose a theory?** With **To the end** pressed in two
  windows within 10 ms, one of the two theories was lost every time, and from 40 ms apart, never. It
  took a script to do that.
- **Should a second tap on Show me be harmless?** The page jumps at the first, so the second lands on
  whatever is there now. At 390 by 800, with the button 668 pixels down, two taps 0.4 s apart pressed
  **Another crack**, which replaced the ending with a new crack at the start.

### What was tried

All on the built page in Chromium, with simulated touch, except the last.

- About 1,000 random steps by mouse, finger and key, 200 of them looks, against a separate model of the
  ticket. They mixed in winding, dressing, reordering, links, experiments and **Undo**. Every look had
  its swim's picture, cards, notes, address and "Aha!", was in sight, and left the saved theories alone.
- 166 random trials, replaying the observations from the outfits. They always led to the final cards,
  with each pass going to the next in line, each theft to the magnet, and no pass or theft repeating
  an excuse.
- A look while swimming, with a card lifted, with a crack number half typed, twice running, 260 times
  running, and out of an experiment. The scroll at six sizes of phone and tablet. The swim with 66
  observations.
- Damaged links and saved trials, full and blocked storage, a second tab, and the browser's Back.
- The gaps that README.md names, in 2,000 swims of the rules. None ended with a reaction or a theft
  left undone, or with a crumpled thing back at its full width.

### What's called proved

Two planted slips left every claim proved: overwriting an older theory's trial, and having the
**Show me** button write a theory after it has brought back the ending. README.md now says that those
parts are only tested. A panic planted in the deal for **Surprise me** was caught.
