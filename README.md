# Keyboard Soldering Guide

A web page that walks you through a keyboard kit. It rings the holes for each part in soldering
order, turns its drawing over when you turn the board, and has you test each layer before the next
one covers it. If keys are dead, it traces them to the wiring that they share and adds the repairs
to your plan.

It's written in Stet, whose pages are experimental, and has only been tried in Chromium.

    stet run --watch    # serves the page, and prints its address
    stet test           # runs the tests
    stet prove          # proves the claims
    stet release        # writes the site to site/dist

## Using it

1. Choose a macropad, a numpad, an ortho 40% or a 60%, and tick any parts that came already
   soldered. The first screen has a fault finder to play with, which ignores the ticks.
2. Do each step and press **Done** (or N). **Flip** (F) shows the same holes from the other side,
   and **Undo** (Ctrl+Z) goes back. If you work ahead, tick off a row or a whole layer at once.
3. At a checkpoint, click a key once if it types and again if it's dead. Or plug the kit into this
   computer and turn on **Mark keys as they type**, which works if its keymap matches the legends.
   A key counts as it goes down, unless Ctrl, Alt or Meta is held, and its repeats never do. Those
   three and Shift count when they're let go, unless they were part of a shortcut.
4. Check each suspect, do its repair if it's bad, and test again. If one didn't help, the next
   suspect is tried, and whatever covers it comes off first. A key that has run out of suspects has
   its joints redone until the others have too, and then the search starts over.

**Came already soldered.** A ticked part is on the board from the start, at every key, and counts as
untested. The steps that would have placed and soldered it are left out, but every checkpoint stays,
and it can be blamed and repaired like any other. If every key responds, you're never asked to fit
it. The ticks are saved with the build, Undo doesn't take them back, and a new build starts with
none. With Controller ticked, the first screen reminds you to flash its firmware.

The page doesn't take a kit that came with its sockets soldered but not its diodes, since a socket
covers one leg of its diode. It won't start with Sockets ticked and Diodes not, and says why.

With both ticked, you test the diodes on the copper rings round the switch holes, which *bypasses*
the sockets. Until every diode has passed, a socket isn't blamed, offered as a cause or passed,
though it comes off if its diode needs a repair. The sockets' own checkpoint follows, with every key
to try.

**Trying a key.** A checkpoint's card names its test as the plan does. It says how to try each kind
of key that's on the board, and no other: bare holes, a bypassed socket's rings, any other socket's
contacts, or a switch. If some keys have an empty socket, its picture is of one of those.

**Check first.** A *suspect* is the cause that a repair is for, and *its keys* are those that it
would silence. Every repair card, "Take off" included, names its suspect and says how to check it
without soldering. No card speaks of a repair that you didn't do. A diode's square pad has a square
ring. The cards for a line's pin, and for a wire from that pin, also say that the controller or its
firmware could be to blame, and how to tell. That check hasn't been tried on a real kit.

**It's fine** clears the suspect, and a double click clears only one. The search counts it as a
repair that failed, but it isn't a step or a repair, and nothing is drawn. If you've only cleared
suspects since the checkpoint, and every dead key has one left, all the repairs are chosen again
from the same marks. Otherwise just that repair is dropped, and its keys wait for the retest, which
comes even if no work was done. A cleared suspect isn't asked for again until you choose it, one of
its keys responds, or one of its keys runs out of suspects.

**It's something else** lists the other causes, even those that were tried or cleared:

- No power, a line's pin, or the break just past a line's last working key, if it would silence all
  of the suspect's keys and none that responded.
- For each of switch, socket and diode that all of those keys have, a bad joint at every one of
  them, and a faulty part at every one. A bypassed socket doesn't count. A key is left out of all
  these if any of its own parts has been repaired since the checkpoint.

The repairs for the cause that you choose come next, in soldering order. They replace the suspect's,
and any waiting repair whose keys the cause would all silence. The suspect that you passed over may
come up again, and so may one that you chose and then passed over, even if it had been cleared.

Whatever you clear or choose, a dead key whose switch or socket has come off is tried again before
that goes back on. "Turn the board over" goes by the card that you've just left. Undo takes back one
clearing or choice, and shows the card before as it was.

**A fault that only shows when it's covered.** If a key responds with its switch or its socket off,
and is dead at the first test after that goes back on, its search carries on. The part that has just
gone on is reseated or reflowed once more, and whatever else was repaired or cleared among the key's
own parts still counts as tried. That's forgotten once the key responds with all the parts that it
had when it died, a bypassed socket included, or when the search starts over, even on account of
another key. A pin or a wire isn't the key's own, so it can be asked for again. If the key dies at
a test that doesn't follow a part going back on, its earlier repairs don't count at that test.

**Old marks.** After a repair, a key that has passed and wasn't worked on starts the checkpoint as
working. That mark is *old*, and clicking the key, or typing it while keys mark themselves, gives it
a new one. While a key is marked dead, the old marks in its row and its column go back to "not
tried", since the repair may have broken the wiring that they share. **The rest respond** and **The
rest are dead** mark just the keys that are to try at that moment, and a double click counts once.
When every key has its switch, there are no old marks, and you press them all.

**The kit's keys and yours.** The page can't tell them apart. So at a checkpoint, Tab, Shift+Tab,
Space, either Enter and the keys on the kit's legends don't work its buttons, even in the question
about a new build. If you need them, press F2, and press it again before you test the kit. The page
knows a key only by its legend, so a kit that sends something else is marked by clicking, and the
page can't tell a kit's F2 or Ctrl+Z from yours.

**Saved builds.** Your place is saved in the browser. A checkpoint that an earlier version of the
page ended stays ended, and a finished board stays finished. One that was left open, or that Undo
goes back to, keeps your marks and may have more keys to try. A build from the page's first version
stops short if it put a part on a key between soldering a wire there and testing it, or started one
key's search over while another's was unfinished. Its marks include one for the key where each wire
starts, which that version didn't ask for. A checkpoint that an earlier version ended also keeps the
repairs that it chose and the sockets that it passed, whatever its card said. An earlier version of
the page can't open a build that this one has saved.

The boards are typical kits, and not any maker's: a controller, through-hole diodes, hot-swap
sockets, clip-in stabilizers and no plate. A socket covers one leg of its diode, and a switch covers
the diode, the socket and any stabilizer. The faults that it knows are no power, a bad controller
pin, a broken row or column track, and one key's bad joint or faulty part. It doesn't look for
shorts, which make a key type too much. Nor does it take you through replacing a controller: it only
mends a pin's joint, so if you go on past a dead pin or the wrong firmware, it blames the keys.

## The rules

The page saves your ticks and a *journal* of your steps, marks and choices, and works out the board
from those. The proofs cover what a step, a mark or a checkpoint does to the board, and which step,
side and rings come next. For every rule below, these are only tested:

- That your clicks and key presses reach the journal, and that the board is worked out from all of
  it, in order, starting from your ticks.
- All that's drawn or said, but for the words about USB. In the proofs, a part is *tested* once
  you've marked its key as responding, however you tried it.

**No part is prompted while something it would cover is unfitted or untested** (`parts.stet`,
`build.stet`, `journal.stet`).

- Proved: you're only asked to fit or repair a key's part when all that it covers is tested, and
  nothing is on top of it. Only a socket that came soldered ever lies over an untested diode.
- Proved: a checkpoint can't end until every key is marked, and it passes just those that are marked
  as responding. Nothing else makes a diode, socket or switch tested, and one that's reflowed or
  replaced has to pass again. So does a key that a wire is soldered to. A stabilizer only passes by
  its own step, where it's tried by hand.
- Proved: a socket only passes while its key is to be tried by the socket's contacts, and that way
  is then on the checkpoint's list. So no switch is asked for until its key has responded at such a
  test. That the card says what's on the list is only tested, for every mix of keys.
- Proved: no part counts as tested unless the journal has a mark that its key responded, or for a
  stabilizer, the step that tried it.
- Proved: a key that's marked dead, even one that had passed, has to respond again before a socket
  or a switch is added to it, or goes back on. A repair may still replace one that it already has.
- Proved: a key keeps an old mark exactly when three things hold. It has passed with the parts that
  it has now, no key in its row or its column is marked dead, and some key still has no switch.
- Proved: a board isn't called finished until every key of the layout has all its parts tested, and
  was marked as responding after the last step of work. A board that an earlier version finished
  may have had old marks among those.
- Only tested: that a click marks the right key, that a typed key marks itself and no other, that
  the kit's keys, Tab, Enter and Space don't work the page at a checkpoint, and which keys have
  stabilizers. The tests can't press the numpad's keys, Caps or the right-hand modifiers, so they
  only compare those keys' codes with a list.
- Only tested: that following the repairs, and trying only the keys that are asked for, always got
  to the end with no fault left on simulated boards, whose faults appear between checkpoints. So did
  builders who cleared only what was really fine, and chose only what was really wrong.

**A highlight marks the same physical hole from either side** (`highlights.stet`).

- Proved: on both sides, each ring is as far from the USB edge and the top edge as its hole is.
- Proved: a step that fits, tries, repairs or takes off a key's part rings that part's holes, and no
  others. A pin's repair rings that pin, a bridge rings two holes of the broken line, one of them at
  the first key that's cut off, and the power check rings two pins that no row or column uses.
- Proved: which side each step is done from. All work on a socket is from the back, for instance.
  A diode that goes in from the back, new or as a replacement, is soldered by a step on the front.
- Only tested: where the holes are, which two spare pins carry the power, that a bridge starts at
  the nearest key or pin, and that fitting the controller rings all its pins.
- Only tested: that the drawing turns to the step's side, and puts the rings on the holes, which
  ring is square, and when it says to turn the board over.

**A whole row or column is never blamed if a key on it works** (`diagnosis.stet`, `build.stet`,
`journal.stet`).

- Proved: a line's pin is never blamed if a key on it responded, nor a break if a key beyond it did.
  A checkpoint's repairs reach every dead key, and no working one. They never blame a stabilizer, or
  a part that isn't on the board, and nothing else is asked for while one is waiting. Whatever you
  clear or choose, no waiting repair is for a fault that would have silenced a working key.
- Proved: no cause is listed, and no repair is chosen, until every key in each dead key's row and
  column has a new mark. Repairs that an earlier version chose are kept as they were.
- Proved: until a repair has failed or a suspect has been cleared, a diagnosis has the fewest faults
  that can explain the dead keys, for any pattern on any layout. The argument is in
  site/src/proofs/diagnosis.stet.
- Proved: the search doesn't start over until every dead key's diode has been replaced, or cleared
  of being faulty. Before then, it only forgets a failed repair if you choose that again, or one of
  its keys responds.
- Only tested: which is chosen among explanations of the same size, and the order of later suspects.

**If one of a key's parts is faulty, following the repairs gets to replacing it** (`shelf.stet`,
`build.stet`).

- Proved: no step or checkpoint loses what has been tried on a key's own parts while one of them is
  off, unless the search starts over, and none of it is kept aside once they're all back. If the key
  is dead at the checkpoint after a part goes back on, all of it counts as tried but that part's
  joint, unless the search starts over there.
- Only tested: that the faulty part is reached, even if it only fails once it's covered, and that no
  part is replaced twice on the way to a lone fault. Also that a checkpoint goes by this rule unless
  an earlier version ended it.

**Clearing and choosing** (`causes.stet`, `build.stet`, `journal.stet`). The proofs above cover
these too.

- Proved: neither changes a part, passes a key or adds to the steps that are done.
- Proved: a cleared suspect isn't asked for again until you choose it, one of its keys responds, or
  one of its keys runs out of suspects. A key hasn't run out while one of its parts or pins could be
  the cause and is untried. That a break counts too is only tested.
- Proved: no cause on the list would silence a key that responded. One in the wiring silences all of
  the suspect's keys, and one in a part is only at those keys, and at parts that are on the board.
- Proved: once a choice is applied, its repairs come next, in place of the suspect's. Any other
  repair is dropped if the cause would silence all its keys, and stays if not. The suspect that's
  passed over isn't cleared. That the cause you pick is applied is only tested.
- Only tested, against a slow model in `causes.tests`: that the list is complete and in soldering
  order, which keys it leaves out, and when a clearing chooses all the repairs again.

**If every key responds, you're never asked to fit a part that came soldered** (`presoldered.stet`,
`build.stet`, `journal.stet`). The proofs above hold whatever is ticked.

- Proved: as long as you've never marked a key dead, no step places or solders a ticked part. Such a
  part doesn't count as tested until its key responds.
- Only tested: that no unticked part starts on the board, and that after a dead key you only refit
  what a repair took off or replaced.
- Proved: a socket is only bypassed at the diodes' checkpoints, and isn't passed, blamed or listed
  as a cause while it is.
- Only tested: that the plan is a bare kit's less just those steps, on every layout with every
  choice of ticks that can start, and that simulated faults in those parts are found and repaired.
- Only tested: that the boxes, the reminder and the drawing follow the ticks. Testing on the copper
  rings hasn't been tried on a real kit.

**Every card that has you solder or unsolder says that USB is to be unplugged** (`wording.stet`).

- Proved: the instructions for soldering the controller, and for fitting, taking off or repairing
  anything, begin by saying so. That the card shows them is only tested.

The plan, the totals, the other wording, saving, old saves and Undo are only tested. It isn't proved
that the code never panics or always ends. Its sums and lookups are checked at run time, but none of
these rules is left to such a check.

## The code

It's all in site/src.

| Files | Job |
|-|-|
| `matrix`, `layouts`, `parts`, `presoldered` | The kits and their parts |
| `faults`, `diagnosis`, `causes`, `shelf` | From dead keys to suspects, and what else it could be |
| `steps`, `build`, `marks`, `journal`, `outline` | What to do next, and what has been done |
| `sides`, `pcb`, `highlights` | Holes, tracks and mirroring |
| `wording` | The instructions |
| `session`, `old_journals`, `controls` | The page's state |
| The rest | Views, starting from `app` |

The page uses Stet's look, icons, dialog, shortcuts and extra/zoomable. It leaves extra/undo, whose
history is kept in memory, because a build takes several evenings and Undo should outlast a reload.
It asks about a new build in an `AlertDialog`, since `dialog.confirm` has no way to hold back keys.
