# Fold the Lattice Wall

A puzzle about the folding wall of a herder's felt house. Swing one strip of the lattice, and every strip that's braced to it follows. Twelve levels go through a year of folding the wall onto a cart and bending it round a doorway, in as few moves as you can.

- **Swing a strip** by dragging any of its slats left or right. Its tag says how many notches it still needs, and every slat that will turn lights up first.
- **Move a brace** by dragging it, or by clicking it and then a free diamond.
- **Reach the dotted outline** in par for three stars. Undo and hints are free. It all works by touch or by keyboard, and `?` lists the keys.

The browser keeps your best results and the level that you're on, but not a half-played wall.

    stet run --watch    # serves it at http://127.0.0.1:8080, and needs Node 22.15 or later
    stet test           # some of the page tests need Chromium
    stet prove

It's written in Stet, whose pages are experimental. It has only been tried in Chromium.

## Where the brief was silent

- A notch is 15°. Slats stop at 165° from level, either way.
- A flat diamond counts as inside out. The half diamonds in the rim follow the same rule, so that neighboring diamonds can't pass through each other. Distant parts of a tangled wall may still overlap, and the wall is free to pass in front of the door or the cart's rails.
- A drag that goes too far stops at the last notch that's allowed, and letting go makes that much of the swing.
- A swing of any size is one move, and so is moving a brace. Swinging the same strips again, or moving the same brace again, adjusts that move and costs nothing.
- A level is done when every strip has the outline's angle, wherever the braces are.
- Par is the shortest solution that we know, and isn't proved to be the least. Up to three moves more earn two stars.

## The rules that it keeps

**Proved,** for every wall and every move:

- A swing turns the strips that are linked to it through braces, all by the same amount, and no others.
- A braced diamond keeps its exact angle through a swing.
- No diamond is ever flat or inside out, and none passes through flat on the straight way from one wall to the next.
- A swing is refused exactly when it would flatten a diamond or a half diamond, turn one inside out, or pass the end stop. A refused move changes nothing, and any swing can be swung back.
- Each brace is always in a diamond of its own, and no move or undo changes how many there are. Moving one changes no angle.
- A move adds at most one to the count, and recording a result never takes away a star.

**Only tested:**

- Slats never change length. A wall holds only angles, so its rules can't stretch one, but the drawing uses floating point. Tests measure the slats in the SVG, at rest and in motion.
- The strips that light up are the ones that move, and the page's drags, taps and keys make the moves that they should, even when they're interrupted.
- Reading a level's diamonds and half diamonds from its sketch.
- The count of moves is honest: that many single moves do lead there.
- Every level can be solved in par by following the hints, and every doorway's outline clears its door. Hints also untangle randomly scrambled walls, though not always by the shortest way.
- Saving, and fitting a phone. No test listens to the sounds.

## The code

It's all in site/src.

| Files | What they have |
|-|-|
| lattice, wall, game, progress | The rules, with their claims |
| levels, sketch, solver, route | The puzzles, and the search for hints |
| geometry, glide, framing | Where things go, as plain functions |
| play, hand, motion, hints, commands, keys, sound | The page's state |
| The rest | The views, and their words |

The page uses Stet's look, icons, dialog, shortcuts, tooltips and toasts. It leaves out extra/undo, whose history can't be counted or have its last step adjusted. It also leaves out extra/sortable, since braces move among skewed diamonds and not in a list, extra/zoomable, since the view fits itself and a drag is a swing, and widgets/list_keys, since the two keys that pick a strip are listed with the other shortcuts.
