# Keyboard Soldering Guide

This web page walks you through a keyboard kit. It rings the holes for each part in soldering order,
turns its drawing over when you turn the board, and has you test each layer before the next one
covers it. If keys are dead, it traces them to the wiring that they share and adds the repairs to
your plan. It's written in Stet, and has no server.

    stet run --watch    # serves the page, and prints its address
    stet test           # runs the tests
    stet prove          # proves the claims
    stet release        # writes the site to site/dist

## An example

You don't need a kit to follow this.

1. Choose **Macropad**, and press **Start building**.
2. Press **Done** twice, to seat and solder the controller. Then press **Finished all the diodes**.
3. You're at a *checkpoint*, which asks "Which keys respond?" Click Q, W, E, Z, X and C once each,
   and press **The rest are dead**. The page blames "The controller's pin for row 2".
4. Press **Start repairs**. The drawing turns to the back and rings that pin, and the card says
   "Reflow the pin for row 2". Press **Done**.
5. Now only A, S and D are to try. Press **The rest respond**, and then **Continue**.
6. Press **Finished all the sockets**, **The rest respond** and **Continue**, and do the same for
   the switches. The page says "Every key works", with 9 keys, 4 checkpoints and 1 repair.

## The rules that must always hold

Each key has a diode, a socket and a switch, and a wide or tall one has a stabilizer too. A socket
covers one leg of its diode, and a switch covers all the rest. A *suspect* is the cause that a
repair is for, and *its keys* are those that it would silence. The next section explains clearing,
choosing and bypassed sockets.

The page saves a *journal* of your steps, marks and choices, and works out the board from it. The
proofs cover what each of those does to the board, and which step, side and rings come next,
whatever came soldered. They call a part *tested* once you've marked its key as responding, however
you tried it. For every rule, it's only tested that your clicks and key presses reach the journal,
and that the board is worked out from all of it, in order, starting from what came soldered. All
that's drawn or said is only tested too, but for the words about USB.

### No part is prompted while something it would cover is unfitted or untested

These are proved:

- You're only asked to fit or repair a key's part when all that it covers is tested, and nothing is
  on top of it. Only a socket that came soldered ever lies over an untested diode.
- A checkpoint can't end until every key is marked, and it passes just those that are marked as
  responding. No diode, socket or switch counts as tested without such a mark in the journal, and no
  stabilizer without the step where it's tried by hand.
- A part that's reflowed or replaced has to pass again, as does a key that a wire is soldered to.
- A socket only passes at a checkpoint that calls for its contacts to be touched, so no switch is
  asked for until its key has responded at such a test.
- A key that's marked dead, even one that had passed, has to respond again before a socket or a
  switch is added to it, or goes back on. A repair may still replace one that it already has.
- A key starts a retest as working, with an *old* mark, and keeps it, exactly when three things
  hold. It has passed with the parts that it has now, no key in its row or its column is marked
  dead, and some key still has no switch.
- A board isn't called finished until every key has all its parts tested, and was marked as
  responding after the last step of work. If version 1 or 2 finished it, some marks may be old.

It's only tested that a click or a typed key marks the right key and no other, that the kit's keys
don't work the page, that a checkpoint's card gives the ways of trying keys that it calls for, and
which keys have stabilizers. Simulated boards, whose faults appear between checkpoints, test that
you finish with no fault left if you try only the keys that are asked for, clear only what's fine
and choose only what's wrong.

### A highlight marks the same physical hole from either side

These are proved:

- On both sides, each ring is as far from the USB edge and the top edge as its hole is.
- A step that fits, tries, repairs or takes off a key's part rings that part's holes, and no others.
  A pin's repair rings that pin, and the power check rings two pins that no row or column uses. A
  bridge rings two holes of the broken line, one of them at the first key that's cut off.
- Each step is done from a set side, such as the back for all work on a socket. A diode that goes in
  from the back, new or as a replacement, is soldered by a step on the front.

It's only tested where the holes are, which spare pins carry the power, that a bridge starts at the
nearest key or pin, and that fitting the controller rings all its pins. It's also only tested that
the drawing turns to the step's side, puts the rings on the holes, and says when to turn the board
over.

### A whole row or column is never blamed if a key on it works

These are proved:

- Whatever you clear or choose, no repair is waiting, and no cause is listed, for a fault that would
  have silenced a key that responded. So a break isn't blamed either if a key beyond it works.
- A checkpoint's repairs reach every dead key. They never blame a stabilizer or a part that isn't on
  the board, and nothing else is asked for while one is waiting.
- No cause is listed, and no repair is chosen, until every key in each dead key's row and column has
  a new mark. The exception is a checkpoint that version 1 or 2 ended.
- Until a repair has failed or a suspect has been cleared, a diagnosis has the fewest faults that
  can explain the dead keys. The argument is in site/src/proofs/diagnosis.stet.

It's only tested which is chosen among explanations of the same size, and in what order later
suspects come.

### If one of a key's parts is faulty, following the repairs gets to replacing it

These are proved:

- The search doesn't start over until every dead key's diode has been replaced, or cleared of being
  faulty. Before then, it only forgets a failed repair if you choose that again, or one of its keys
  responds.
- While one of a key's parts is off, its search is *paused*. No step or checkpoint loses what has
  been repaired or cleared among its own parts, unless the search starts over, which may be on
  account of another key. Nothing is kept aside once the parts are all back.
- If the key is dead at the first test after a part goes back on, its search *resumes*, unless it
  starts over there or an earlier version ended that test. All that was kept then counts as tried,
  but for that part's joint.

It's only tested that the faulty part is reached, even if it only fails once it's covered, and that
no part is replaced twice on the way to a lone fault.

### Clearing a suspect or choosing a cause never changes the board

These are proved:

- Neither changes a part, passes a key or adds to the steps that are done.
- A cleared suspect isn't asked for again until you choose it, one of its keys responds, or one of
  its keys runs out of suspects. A key hasn't run out while one of its parts or pins could be the
  cause and is untried.
- A listed cause in the wiring silences all of the suspect's keys. One in a part is only at those
  keys, and the part is on the board.
- Once a choice is applied, its repairs come next, in place of the suspect's. Any other repair is
  dropped if the cause would silence all its keys, and stays if not. The suspect that's passed over
  isn't cleared, so it may come up again, even if it had been cleared before you chose it.

It's only tested that the cause you pick is applied, and that an untried break also keeps a key from
running out. A slow model in causes.tests checks that the list is complete and in soldering order,
which keys it leaves out, and when a clearing chooses all the repairs again.

### If every key responds, you're never asked to fit a part that came soldered

These are proved:

- As long as you've never marked a key dead, no step places or solders such a part. It doesn't count
  as tested until its key responds.
- A socket is only bypassed at the diodes' checkpoints, and isn't passed, blamed or listed as a
  cause while it is.

It's only tested that no other part starts on the board, that the plan is a bare kit's less just
those steps, and that the first screen and the drawing follow what you tick. It's also only tested
that faults in those parts are repaired, and that you only refit what a repair took off or replaced.

### Every card that has you solder or unsolder says that USB is to be unplugged

It's proved that the instructions for soldering the controller, and for fitting, taking off or
repairing anything, begin by saying so. It's only tested that the card shows them.

## The other rules

These are only tested, as are the plan and the totals, except where the proofs above cover them.

**Starting.** You choose a macropad, a numpad, an ortho 40% or a 60%, and tick any parts that came
already soldered. A ticked part starts on the board at every key, untested. Its steps are left out,
but every checkpoint stays, and it can be blamed and repaired like any other. The ticks are saved
with the build, Undo doesn't take them back, and a new build starts with none. With Controller
ticked, the first screen reminds you to flash its firmware. That screen also has a fault finder to
play with, which ignores the ticks.

**Steps.** Done (or N) finishes a step, Flip (F) shows the same holes from the other side, and Undo
(Ctrl+Z) goes back. If you work ahead, you can tick off a row or a whole layer at once. A diode's
square pad has a square ring. "Turn the board over" goes by the card that you've just left.

**Checkpoints.** Click a key once if it types, and again if it's dead. Clicking or typing a key
gives it a *new* mark. While a key is dead, the old marks in its row and its column go back to "not
tried", since a repair may have broken the wiring that they share. "The rest respond" and "The rest
are dead" mark just the keys that are to try at that moment. The card names its test as the plan
does, and says how to try each kind of key that's on the board, and no other: bare holes, a bypassed
socket's rings, any other socket's contacts, or a switch. Its picture shows an empty socket's
contacts if any key is tried that way. It always bears the first key's legend, whatever is on that
key.

**Bypassed sockets.** If the sockets came soldered, you test the diodes on the copper rings round
the switch holes, which *bypasses* the sockets until every diode has passed. A socket still comes
off if its diode needs a repair. The sockets' own checkpoint follows, with every key to try.

**Typing.** If the kit is plugged into this computer, you can turn on "Mark keys as they type". A
key counts as it goes down, unless Ctrl, Alt or Meta is held, and its repeats never do. Those three
and Shift count when they're let go, unless they were part of a shortcut. At any checkpoint, Tab,
Shift+Tab, Space, either Enter and the keys on the kit's legends don't work the page's buttons, even
in the question about a new build. If you need them, press F2, and press it again before you test
the kit.

**Double clicks.** A double click on a card's button, or on a cause, counts once. Further quick
clicks count if they tick off work, but not if they clear, choose or mark the rest.

**Repairs.** Every repair card, "Take off" included, names its suspect and says how to check it
without soldering. No card speaks of a repair that you didn't do. The cards for a line's pin, and
for a wire from that pin, also say how to tell if the controller or its firmware is to blame. If a
repair doesn't help, the next suspect is tried, and whatever covers it comes off first. A key that
has run out of suspects has its joints redone until the others have too, and then the search starts
over.

**Clearing.** "It's fine" *clears* the suspect. The search counts that as a repair that failed, but
it isn't a step or a repair, and nothing is drawn. If you've only cleared suspects since the
checkpoint, and every dead key has one left, all the repairs are chosen again from the same marks.
Otherwise just that repair is dropped, and its keys wait for the retest, which comes even if no work
was done. Undo takes back one clearing or choice, and shows the card before as it was.

**Choosing.** "It's something else" lets you *choose* another cause, even one that was tried or
cleared. In the wiring, it lists no power, a line's pin, and the break just past a line's last
working key, wherever the rules above allow. For each of switch, socket and diode that all of the
suspect's keys have, it lists a bad joint at every one of them, and a faulty part at every one. A
key is left out of those if any of its own parts has been repaired since the checkpoint.

**Resuming.** When a key's search resumes, the part that has just gone back on is reseated or
reflowed once more. A pin or a wire isn't the key's own, so it can be asked for again. A key's
search is forgotten once it responds with all the parts that it had when it died, a bypassed socket
included. If it responds with a part off, and dies at a test that doesn't follow a part going back
on, its earlier repairs don't count at that test.

**Saves.** Your place is saved in the browser, and this is version 4 of the saved text. A checkpoint
that an earlier version ended stays ended, with the repairs that it chose and the sockets that it
passed, whatever its card said. A finished board stays finished. A checkpoint that was left open, or
that Undo goes back to, keeps your marks and may have more keys to try. A build from version 1 is
given a mark for the key where each wire starts.

## Limits

- The boards are typical kits, and not any maker's. They have a controller, through-hole diodes,
  hot-swap sockets, clip-in stabilizers and no plate.
- The page won't start with Sockets ticked and Diodes not, since a socket covers one leg of its
  diode. It says why.
- The only faults that it knows are no power, a bad controller pin, a broken row or column track,
  and one key's bad joint or faulty part. It doesn't look for shorts, so while keys mark themselves,
  one that also types its neighbor passes them both.
- It mends a pin's joint, but doesn't take you through replacing a controller. If you go on past a
  dead pin or the wrong firmware, it blames the keys.
- It can't tell the kit's keys from yours, even F2 and Ctrl+Z, and knows a key only by its legend. A
  kit with another keymap can pass keys that weren't tried, so mark it by clicking.
- One click on an old mark makes it dead, though the card says to click once if a key types.
- On a short phone, "Turn the board over" can be out of sight. The card still names the side. At the
  largest zoom, the rings of a tall key's stabilizer are just out of view.
- A save that can't be read opens the first screen without a word. Once you start again, its text is
  kept as `build.unread`, but the page doesn't offer it.
- An earlier version of the page can't open a build that this one has saved, and may save over it.
- A build from version 1 stops short, with no warning, if it put a part on a key between soldering a
  wire there and testing it, or started one key's search over while another's was unfinished.
- Stet's pages are experimental, and this one has only been tried in Chromium. Neither the test on
  the copper rings nor the controller's check has been tried on a real kit.
- The tests can't press the numpad's keys, Caps or the right-hand modifiers, so they only compare
  those keys' codes with a list.
- It isn't proved that the code never panics or always ends. Its sums and lookups are checked at run
  time, but no rule above is left to such a check.

## The code

It's all in site/src. A file's claims are beside its code, and its tests are in the .tests file of
the same name.

| Files | Job |
|-|-|
| `matrix`, `layouts`, `parts`, `presoldered` | The kits, their parts, and what covers what |
| `steps`, `build`, `outline` | The order of assembly, and the plan |
| `faults`, `diagnosis`, `causes` | From dead keys to suspects, and what else it could be |
| `search`, `search_memory` | Which repairs are waiting, and what has been tried or paused |
| `marks`, `journal`, `session` | What you've done, and how it's saved and replayed |
| `history` | The rules for saves from versions 1 to 3 |
| `sides`, `pcb`, `highlights` | Holes, tracks and mirroring |
| `wording` | The instructions |
| `controls`, `stray_input` | The keyboard, and the guards against double clicks and held keys |
| The other .stet files | The views, starting from `app` |
| `helpers`, `page_helpers`, `simulation`, saves/ | The tests' helpers, hidden faults and real saves |

The page uses Stet's look, icons, dialog, shortcuts and extra/zoomable. It leaves extra/undo, whose
history is kept in memory, because a build takes several evenings and Undo should outlast a reload.
It asks about a new build in an `AlertDialog`, since `dialog.confirm` has no way to hold back keys.
