# Reviews

## 2027-01-09, at 2396c99

One small bug, which loses nothing. None was found in the wall's rules or in Show me how.

### Tried

All of it was on the built page in Chromium, by mouse, touch and keys.

- Show me how on levels and days: watched to its end, interfered with, ended by Escape, R, a sheet, a link and a reload, across midnight, and while another tab finished in par.
- About 3,900 random drags, clicks and keys on 56 walls. In every frame the slats kept their length and no diamond went flat. Games came back after a reload, hints led home, and each of 46 showings ended on the outline and left the count and the day's best alone.
- 276 hints on tangled levels, of which the slowest took a quarter of a second, and a kept game of 600 moves.
- Storage that's full, blocked or cut short, two tabs, and coming back by the browser's Back.
- Odd links, paths and queries, the date in five time zones, and nine screen sizes from 320 by 568 up.

### Bug

**A reload can open a level that was never played, in place of the one being played.**

- Input: with nothing saved, open the page in two tabs. In the second, choose level 5 under Levels, make no move, and close the tab. In the first, swing A one notch left and C two left on level 1. Reload.
- Right answer: level 1, with Moves 2. README.md says that the browser keeps "the level that you're on", and it and the daily wall's ticket both say that the plain address opens "the last level played".
- What it did: it opened "5. A tight bundle", with Moves 0.

### For the owner to decide

README.md names each of these gaps, and each was seen.

1. **A day can say "no hints" after a hint, if the browser can't save.** Fill the storage, open 28 February, press Hint, reload and finish. It says "9 moves, no hints", and that's saved as the best with no hints once there's room. Nothing says that the hint wasn't saved.
2. **One move in a stale tab replaces another tab's game, with no warning.** Open level 1 in two tabs, and make four moves in the first and then one in the second. Reload the first. It has that one move, and the four are gone.
3. **Watching a day's wall counts as a hint,** which the ticket didn't ask for. Every later finish of that day says "with hints". The tray warns first, and the earlier best stays.
4. **A newcomer's advice can come back.** Make a move on a day's wall, undo it and reload. The ticket has the advice only until a move has been made there.

### Also seen, and not counted as bugs

- On a phone, the notice "Your changes couldn't be saved" covers a finished level's three buttons while it's up.
- On a phone, the calendar's stars hang 2 pixels below their day's button.
- The twelve levels' results are saved as one text. With its last character cut off, the sheet shows 0 of 36 stars.

## 2027-01-09, second review, at 93f3e21

One small bug, in dragging a brace, which loses nothing. This review looked where the first didn't. The code is the same, so the first one's bug and questions still stand.

### Tried

All but the first were on the built page in Chromium.

- Par, by a separate exhaustive search. It's the shortest solution on all 12 levels and 378 daily walls.
- All 390 walls, played by their hints at 390 by 800 under reduced motion, and 130 of them on a phone on its side. Each move was a touch drag, unless it needed the screen's edge. All finished in par.
- Three of the hardest days out of 30,000 random tangles, with 51 to 162 moves made. The slowest hint took 0.8 seconds, and the hints led home.
- Walls that pass through themselves, which README.md allows.
- Saves from three earlier versions of the page. The stars, games, a day's best and its hint all came back.
- The game's keys while Levels or How to play is open, a held Enter, Caps Lock, a second finger, and the right button during a drag.
- Share with the clipboard allowed, refused and missing, and Undo and a second finish after it.
- Summer time and a change of time zone under an open sheet, a link that was too soon until its day came, and clocks set to 1970, 2026, 2099 and 2100.
- A frozen tab that wakes and finishes a level after another tab has finished a different one. Both results were kept.
- Dark mode, high contrast, large text and zoom.

### Bug

**Where the wall overlaps itself, a brace that's dragged to a free diamond's ring can go to another diamond, or nowhere.**

- Input: on level 4, swing A seven notches left, G seven right and H six right. Drag the brace at CE to the middle of CH's dashed ring, and let go.
- Right answer: the brace is at CH. README.md says that a brace is moved by dragging or by clicking, that it can move to any free diamond, and that a free diamond's ring comes first for a press. Clicking the brace and then that same spot does put it at CH.
- What it did: the brace went to AF, and Moves went from 3 to 4.

It can also make a hint fail:

- Input: with the device's date at 5 June 2027, open `#day=2027-06-05`. Swing B six notches left and D six right, and press Hint. It says "move the ringed brace to the other ring". Drag that brace to the middle of the other ring, by mouse or by touch.
- Right answer: the brace goes from DG to AE, as the hint says.
- What it did: nothing moved, and no reason was given. Dragging the brace at DF there instead says "That diamond already has a brace", though AE is free.

It's rare. Searching up to three swings from each level's start, and two from each day's, found it on those two walls and on 14 August 2027's.

### For the owner to decide

Neither the spec nor a ticket asks for these, but each was seen and could shut a player out.

1. **On a phone with large text, buttons go off the screen, and the page doesn't scroll to them.** Set the browser's font size to 24 pixels, and open 28 February. At 390 by 800, Swing right is wholly off the screen, and so is most of Hint. At 390 by 664, a finish over par has Share wholly off it. At 20 pixels, the buttons fit at both sizes.
2. **High contrast (forced colors) hides some marks.** The ruler shows only its goal ring, with nothing for where the strip is or what it can reach, and its key in How to play is the same. The calendar's legend loses its dot. In the light theme, the open day's number is white on cream.

### Also seen, and not counted as a bug

- With a Russian keyboard layout, the Z key doesn't undo.
