# Reviews

## 2027-01-08, at aa09274

One bug was found. The released page was driven in Chromium, and no real kit was used.

### Bug: a socket is passed by a test that goes round it, and its switch is then asked for

**Input.** Macropad, nothing ticked, and every key responds at the diodes' checkpoint.

1. At the sockets' checkpoint, mark Q and S dead, and start the repairs. Say that Q has a bad diode
   joint, and S a loose socket that one reflow won't mend.
2. At "Reflow the socket for “Q”", press "It's something else", and choose "A bad diode joint".
3. Press Done for taking off Q's socket, reflowing Q's diode and reflowing S's socket.
4. The retest asks for Q and S. Try them as its card shows, and mark both as responding.
5. Solder Q's socket, and mark Q as responding at the next checkpoint.

**The right answer.** S should be tried through its socket's contacts before its switch is asked
for. SPEC.md says that no part is prompted while something it would cover is untested, and the
sockets' own card says "Keep the tips off the copper rings, which type even if the socket is loose."

**What the page did.** The retest in step 4 is "Test the diodes". It says to "bridge each key's two
switch holes with tweezers", pictures the tweezers on a key with no socket, and doesn't mention the
contacts or warn about the rings. Tried on its rings, S types with its socket still loose. The page
counts that as the socket's pass: the sockets' checkpoint in step 5 starts at 8 working and 1 to
try, with S among the working, and "Press in the switch for “S”" follows. The fault can't show again
until the switch is over it.

This isn't rare. In 13 of the 82 random builds below, the diodes' card asked for a key that had a
socket and no switch, and said nothing about that socket.

### For the owner to decide

README.md names the first five as limits. Each was tried, and could hurt a builder.

1. **Sockets can't be ticked without Diodes.** Start is disabled, and the page says to untick
   Sockets and take off any that are in a diode's way. The ticket has no such limit. This is
   README.md's open question.
2. **The previous version of the page wipes a ticked build's place.** A numpad with Controller and
   Diodes ticked, at 18 of 43 steps, opens there at "Seat the controller", 0 of 67, with no warning.
   After one Done, today's page shows 1 of 67 too, and Undo brings back neither the ticks nor the
   place. This matters if a release is rolled back, or an old copy is still served.
3. **A first-version save can open short of its place, with no warning.** A hand-written save of a
   finished macropad, in which A's switch went back on just after a wire was soldered to A, opens at
   "Press in the switch for “A”", 44 of 46.
4. **A kit with another keymap can pass keys that weren't tried.** While keys mark themselves, any
   key that sends S passes S. One that sends Ctrl+Z undoes a mark, and F2, Tab, Tab, Enter passes
   every key.
5. **Shorts aren't looked for.** While keys mark themselves, every key that types is passed, so one
   that also types its neighbor passes them both. The page itself never mentions this limit.
6. **A save that can't be read looks like no save.** With its last five characters cut off, the page
   opens on the first screen and says nothing. After Start, the old text is kept in the browser as
   `build.unread`, but the page doesn't offer it.
7. **On a key with an old mark, clicks do the opposite of what the card says.** It says "Click a key
   once if it types, and again if it's dead." One click marks such a key dead, and two mark it as
   responding. The key's color does show this.
8. **On a short phone, "Turn the board over" can be out of sight.** At 390 × 664, on the macropad's
   repair cards, it's 180 px above the screen. The card still names the side.

### What else was tried, and held

- 82 random builds through the page, over all four layouts and all six sets of ticks that can start,
  with faults between checkpoints, repairs that fail, honest clearing and choosing, and Undo. A
  separate model checked each card. All ended with no dead key. No step covered a part whose key
  hadn't been marked as responding, or worked under another part. Every ring was on a hole, and
  mirrored between the sides.
- Double clicks on Start and Continue, a held Enter, shortcuts under the "New build" question, and a
  dead mark that's corrected before the checkpoint ends.
- Typing every numpad key, Caps, Menu and the right-hand modifiers, which the tests can't press.
- Two tabs, going Back to the page, a slow load over a saved build, and full storage, which warns.
- About 100 clearings on a 60% with all or nearly all keys dead. The clicks that were timed took
  under 0.2 s.

### What's called proved

Each of these slips was planted in a scratch copy, and all 208 claims still passed:

- Opening a saved journal skips every dead mark.
- It starts with the controller soldered, whatever was ticked.
- Choosing a cause is accepted, and changes no repair.

The page has none of these faults. README.md now says that those jobs are only tested.

## 2027-01-08, a second review, at 50f3dab

Two more bugs were found, and the one above still stands, since no code has changed. The released
page was driven in Chromium. No real kit or keyboard was used.

### Bug 1: a socket that only fails with a switch in it is never replaced, and good switches are

**Input.** Macropad, nothing ticked. S's socket has "contacts that have spread", which is how the
page itself describes a faulty socket. Tweezers on those contacts type, but a switch's pins don't
touch them. So mark S dead whenever it has a switch, and as responding whenever it hasn't. Every
other key responds. Press Done at each repair.

**The right answer.** "Replace the socket for “S”" should come up once the switch and the socket's
joints have been tried. README.md lists a key's faulty part among the faults that the page knows,
and says that if a repair didn't help, the next suspect is tried.

**What the page did.** From the switches' checkpoint on, it went round this loop. It was followed
three times, and was the same each time:

1. "Reseat the switch for “S”". S is still dead.
2. "Replace the switch for “S”". S is still dead.
3. "Take off the switch for “S”", and "Reflow the socket for “S”". S responds to tweezers.
4. "Press in the switch for “S”". S is dead, and it's back to 1.

Each round discards a good switch, and no card names the faulty socket. A builder can get out by
pressing "It's fine" at step 3's first card, or by naming the socket under "It's something else".
Nothing tells him that he's going round.

### Bug 2: holding Ctrl+Z can pass Z, even if it was marked dead

**Input.** Macropad, at the diodes' checkpoint, with a dead Z. Turn on "Mark keys as they type".

1. Type every key but Z, ending with C. It shows 8 working and 1 to try.
2. On the computer's own keyboard, hold Ctrl+Z until it repeats, as one would to undo several marks.
   Let go of Ctrl just before Z, so that Z repeats once more. The events sent were Ctrl down, Z
   down, Z repeat, Ctrl up, Z repeat and Z up.
3. Type C again, since its mark was undone.

**The right answer.** 8 working and 1 to try. Z was only ever pressed as part of the page's own
shortcut, and a test in controls.tests says that "Ctrl+Z doesn't count as a test of Z".

**What the page did.** It showed 9 working and 0 to try. Continue went on to the sockets, and
"Solder the socket for “Z”" came up over a diode that had never been tried. In another run Z had
been marked dead, and the same keys changed it to responding. Its color is the only sign.

### For the owner to decide

1. **A controller with a dead pin is never suspected.** README.md lists "a bad controller pin", but
   the page only mends that pin's joint. On a 60% whose row 3 stays dead, it reflows the pin, adds a
   wire, reflows 13 diodes, replaces all 13, and starts over. For a dead row, no card mentions the
   controller itself or its firmware.
2. **One path solders with USB plugged in.** With every key dead at the diodes' checkpoint, choose
   the backwards or faulty diodes, replace one, and then choose no power. Its check says to plug in
   a cable. "It's fine" leads to "Solder the diode for “Q”", which doesn't say to unplug it.

### What else was tried, and held

- Double clicks and double taps on twelve buttons, including those of both dialogs, on every layout
  at six screen sizes. None made a second entry, marked a key behind a dialog, or ticked a box.
- A 60% with every key dead from the switches' checkpoint on, for 1,100 cards and 30 checkpoints.
  The cards that were timed took under 0.3 s, and a reload took 0.5 s and kept the place.
- Whole builds of the 60% and the numpad while zoomed in. The view followed the rings. At the
  largest zoom, a tall key's stabilizer has all four of them just out of view.
- Marking by touch, screens down to 320 px wide, and dark mode. No key's middle was under a button.
- N and Ctrl+Z with Caps Lock on, Ctrl+Z on a Russian layout, N after the focused button has gone,
  Tab and Enter after a click outside the page's column, and typing in the last card's text box.
- Storage that's blocked, and opening the page from a file. Each gives a warning.
