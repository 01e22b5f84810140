# Keyboard Soldering Guide

A web page that walks you through a keyboard kit. It rings the holes for each part in soldering
order, turns its drawing over when you turn the board, and has you test each layer before the next
one covers it. If keys are dead, it traces them to the wiring that they share and adds the repairs
to your plan.

It's written in Stet, whose pages are experimental, and has only been tried in Chromium.

    stet run --watch    # serves the page, and prints its address
    stet test           # runs the tests
    stet prove          # proves the claims
    stet release        # writes the site to site/dist

## Using it

1. Choose a macropad, a numpad, an ortho 40% or a 60%. The first screen has a fault finder to play
   with.
2. Do each step and press **Done** (or N). **Flip** (F) shows the same holes from the other side,
   and **Undo** (Ctrl+Z) goes back. If you work ahead, tick off a row or a whole layer at once.
3. At a checkpoint, click a key once if it types and again if it's dead. Or plug the kit into this
   computer and turn on **Mark keys as they type**, which works if its keymap matches the legends.
4. Do the repairs and test again. If one didn't help, the next suspect is tried, and whatever covers
   it comes off first.

Your place is saved in the browser.

The boards are typical kits, and not any maker's: a controller, through-hole diodes, hot-swap
sockets, clip-in stabilizers and no plate. A socket covers one leg of its diode, and a switch covers
the diode, the socket and any stabilizer. The faults that it knows are no power, a bad controller
pin, a broken row or column track, and one key's bad joint or faulty part. It doesn't look for
shorts, which make a key type too much.

## The rules

**No part is prompted while something it would cover is unfitted or untested** (`parts.stet`,
`build.stet`).

- Proved: that holds for each step that fits or repairs a key's part, and none of those is asked
  for while another part is on top of it.
- Proved: a diode, socket or switch only becomes tested when its key is recorded as responding, and
  a board isn't called finished until every key's parts are tested. A stabilizer is tested by hand.
- Only tested: that your clicks and keys become the right marks, that every key has to be marked,
  and that following the repairs always got to the end on simulated boards with hidden faults.

**A highlight marks the same physical hole from either side** (`highlights.stet`).

- Proved: on both sides, each ring is as far from the USB edge and the top edge as its hole is.
- Only tested: which holes a step rings, where the holes are, and that the page draws them there.

**A whole row or column is never blamed if a key on it works** (`diagnosis.stet`, `build.stet`).

- Proved: a line's pin is never blamed if a key on it responded, nor a break if a key beyond it did.
  A checkpoint's repairs reach every dead key, and no working one.
- Only tested: that a first diagnosis has the fewest faults possible. It's compared with a plain
  search on every macropad pattern, and on random numpad ones. The order of later suspects is only
  tested too.

After a repair, keys that had passed stay marked as working, and you can mark one dead if it has
stopped. The plan, the totals, the wording, saving and Undo are only tested.

## The code

It's all in site/src.

| Files | Job |
|-|-|
| `matrix`, `layouts`, `parts` | The kits and their parts |
| `faults`, `diagnosis` | From dead keys to suspects |
| `steps`, `build`, `marks`, `journal`, `outline` | What to do next, and what has been done |
| `sides`, `pcb`, `highlights` | Holes, tracks and mirroring |
| `wording` | The instructions |
| `session`, `controls` | The page's state |
| The rest | Views, starting from `app` |

The page uses Stet's look, icons, dialog, shortcuts and extra/zoomable. It leaves extra/undo, whose
history is kept in memory, because a build takes several evenings and Undo should outlast a reload.
