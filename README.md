# Keyboard Soldering Guide

A web page that walks you through a keyboard kit. It rings the holes for each part in soldering
order, turns its drawing over when you turn the board, and has you test each layer before the next
one covers it. If keys are dead, it traces them to the wiring that they share and adds the repairs
to your plan.

It's written in Stet, whose pages are experimental, and has only been tried in Chromium.

    stet run --watch    # serves the page, and prints its address
    stet test           # runs the tests
    stet prove          # proves the claims
    stet release        # writes the site to site/dist

## Questions for the owner

- **Should every key be tried again after a repair?** Only those that were dead or were worked on
  are asked for, which saves up to 60 tries a round. But if a pin or a wire fails after its other
  keys have passed, their old marks rule it out, and the page goes on blaming one key's own parts
  until they're marked dead. A key that a slip of the iron kills in the last round isn't noticed
  either.
- **Should a kit whose keymap differs from the legends be supported?** The page only knows a kit's
  keys by their legends. So a macropad that's set to send Tab and Enter can still press buttons at a
  checkpoint. Holding those keys back on every layout would stop that, and would make keyboard users
  press F2 there too.

## Using it

1. Choose a macropad, a numpad, an ortho 40% or a 60%. The first screen has a fault finder to play
   with.
2. Do each step and press **Done** (or N). **Flip** (F) shows the same holes from the other side,
   and **Undo** (Ctrl+Z) goes back. If you work ahead, tick off a row or a whole layer at once.
3. At a checkpoint, click a key once if it types and again if it's dead. Or plug the kit into this
   computer and turn on **Mark keys as they type**, which works if its keymap matches the legends.
   Ctrl, Shift, Alt and Meta count when they're let go, unless they were part of a shortcut. The
   page can't tell the kit's Tab, Enter and Space from yours, so keys that the kit has don't work
   its buttons here. If you need them, press F2, and press it again before you test the kit.
4. Do the repairs and test again. If one didn't help, the next suspect is tried, and whatever covers
   it comes off first. A key that has run out of suspects has its joints redone until the others
   have too, and then the search starts over.

Your place is saved in the browser. A build from the page's first version is brought along, as far
as today's rules allow its steps. It stops short if it put a part on a key between soldering a wire
there and testing it, or started one key's search over while another's was unfinished.

The boards are typical kits, and not any maker's: a controller, through-hole diodes, hot-swap
sockets, clip-in stabilizers and no plate. A socket covers one leg of its diode, and a switch covers
the diode, the socket and any stabilizer. The faults that it knows are no power, a bad controller
pin, a broken row or column track, and one key's bad joint or faulty part. It doesn't look for
shorts, which make a key type too much.

## The rules

The proofs run from the entries in a build's journal to the next step, its side and its rings. They
stop at the page, so how a click or a key press becomes an entry, and all that's drawn or said, is
only tested.

**No part is prompted while something it would cover is unfitted or untested** (`parts.stet`,
`build.stet`, `journal.stet`).

- Proved: that holds for each step that fits or repairs a key's part, and none of those is asked
  for while another part is on top of it.
- Proved: a checkpoint can't end until every key is marked, and it passes just those that are marked
  as responding. Nothing else makes a diode, socket or switch tested, and one that's reflowed or
  replaced has to pass again. So does a key that a wire is soldered to. A stabilizer only passes by
  its own step, where it's tried by hand.
- Proved: no part counts as tested unless the journal has a mark that its key responded, or for a
  stabilizer, the step that tried it.
- Proved: a key that's marked dead, even one that had passed, has to respond again before a socket
  or a switch is added to it. A repair may still replace one that it already has.
- Proved: a board isn't called finished until every key of the layout has all its parts tested, and
  was marked as responding at the latest checkpoint. A key starts a checkpoint with that mark only
  if it has passed with the parts that it has now. You can mark it dead if it has stopped.
- Only tested: that a click marks the right key, that a typed key marks itself and no other, that
  the kit's keys don't work the page at a checkpoint, and which keys have stabilizers. The tests
  can't press the numpad's keys, Caps or the right-hand modifiers, so they only compare those keys'
  codes with a list.
- Only tested: that following the repairs always got to the end on simulated boards with hidden
  faults.

**A highlight marks the same physical hole from either side** (`highlights.stet`).

- Proved: on both sides, each ring is as far from the USB edge and the top edge as its hole is.
- Proved: a step that fits, tries, repairs or takes off a key's part rings that part's holes, and no
  others. A pin's repair rings that pin, a bridge rings two holes of the broken line, one of them at
  the first key that's cut off, and the power check rings two pins that no row or column uses.
- Proved: which side each step is done from. All work on a socket is from the back, for instance.
  A diode that goes in from the back, new or as a replacement, is soldered by a step on the front.
- Only tested: where the holes are, which two spare pins carry the power, that a bridge starts at
  the nearest key or pin, and that fitting the controller rings all its pins.
- Only tested: that the drawing turns to the step's side, and puts the rings on the holes.

**A whole row or column is never blamed if a key on it works** (`diagnosis.stet`, `build.stet`).

- Proved: a line's pin is never blamed if a key on it responded, nor a break if a key beyond it did.
  A checkpoint's repairs reach every dead key, and no working one. They never blame a stabilizer, or
  a part that isn't on the board, and nothing else is asked for until they've all been done.
- Proved: until a repair has failed, a diagnosis has the fewest faults that can explain the dead
  keys, for any pattern on any layout. The argument is in site/src/proofs/diagnosis.stet.
- Proved: no failed repair is forgotten while some dead key has yet to have its diode replaced.
- Only tested: which is chosen among explanations of the same size, and the order of later suspects.

The plan, the totals, the wording, saving, old saves and Undo are only tested. It isn't proved that
the code never panics or always ends. Its sums and lookups are checked at run time, but none of the
three rules is left to such a check.

## The code

It's all in site/src.

| Files | Job |
|-|-|
| `matrix`, `layouts`, `parts` | The kits and their parts |
| `faults`, `diagnosis` | From dead keys to suspects |
| `steps`, `build`, `marks`, `journal`, `outline` | What to do next, and what has been done |
| `sides`, `pcb`, `highlights` | Holes, tracks and mirroring |
| `wording` | The instructions |
| `session`, `old_journals`, `controls` | The page's state |
| The rest | Views, starting from `app` |

The page uses Stet's look, icons, dialog, shortcuts and extra/zoomable. It leaves extra/undo, whose
history is kept in memory, because a build takes several evenings and Undo should outlast a reload.
