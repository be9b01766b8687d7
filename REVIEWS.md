# Reviews

## 2027-01-08, at e1ed4f6

One small bug, on touch screens. None was found in the rules, in **Show me** itself or in the
observations.

### Bug: a finger that scrolls the page from the map winds the swim, and can write a theory

- **Input.** On a touch screen of 390 by 800, finish `?trial=153-abcde-a___c_bc________` and then
  `?trial=21-edcba-_e______bc__d___`. Scroll down, and tap theory 1's **Show me**, which leaves the
  map just above the margin. Scroll back toward the theories with two swipes of about 130 pixels,
  straight up. Start both on the map, the first 40 pixels from the screen's left edge and the second 350.
- **The right answer.** The page scrolls, theory 1's ending stays, and theory 2 still stands. README.md
  says that it's a drag *along* the map that winds the swim, and that looking never changes the
  theories. This player has only looked and scrolled.
- **What it did.** The page scrolled, but the first swipe also sent the narwhals to the start, and the
  second to the finish. Theory 3 was written and theory 2 was crossed out.
- **One swipe is enough** to do harm. From the middle of the map, it replaces a look's ending and its
  "Aha!" with the halfway point. From the right end, on `?trial=9999-abcde-________________` at the
  start, it finishes a swim that nobody began, and writes a theory.

### For the owner to decide

- **Should one badly damaged theory hide the rest?** A saved trial that's empty or garbled only loses
  its button, as the ticket asks. If it's `null` or a number, the whole list goes, with no notice on
  the first screen, and the next swim is theory 1. The old text is kept under
  `narwhal-theories.unread`. The page never writes such a trial itself.
- **Does it matter that two tabs finishing together lose a theory?** With **To the end** pressed in two
  windows within 10 ms, one of the two theories was lost every time, and from 40 ms apart, never. It
  took a script to do that.
- **Should a second tap on Show me be harmless?** The page jumps at the first, so the second lands on
  whatever is there now. At 390 by 800, with the button 668 pixels down, two taps 0.4 s apart pressed
  **Another crack**, which replaced the ending with a new crack at the start.

### What was tried

All on the built page in Chromium, with simulated touch, except the last.

- About 1,000 random steps by mouse, finger and key, 200 of them looks, against a separate model of the
  ticket. They mixed in winding, dressing, reordering, links, experiments and **Undo**. Every look had
  its swim's picture, cards, notes, address and "Aha!", was in sight, and left the saved theories alone.
- 166 random trials, replaying the observations from the outfits. They always led to the final cards,
  with each pass going to the next in line, each theft to the magnet, and no pass or theft repeating
  an excuse.
- A look while swimming, with a card lifted, with a crack number half typed, twice running, 260 times
  running, and out of an experiment. The scroll at six sizes of phone and tablet. The swim with 66
  observations.
- Damaged links and saved trials, full and blocked storage, a second tab, and the browser's Back.
- The gaps that README.md names, in 2,000 swims of the rules. None ended with a reaction or a theft
  left undone, or with a crumpled thing back at its full width.

### What's called proved

Two planted slips left every claim proved: overwriting an older theory's trial, and having the
**Show me** button write a theory after it has brought back the ending. README.md now says that those
parts are only tested. A panic planted in the deal for **Surprise me** was caught.
