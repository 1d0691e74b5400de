# Reviews

## 2027-01-09, at 2396c99

One small bug, which loses nothing. None was found in the wall's rules or in Show me how.

### Tried

All of it was on the built page in Chromium, by mouse, touch and keys.

- Show me how on levels and days: watched to its end, interfered with, ended by Escape, R, a sheet, a link and a reload, across midnight, and while another tab finished in par.
- About 3,900 random drags, clicks and keys on 56 walls. In every frame the slats kept their length and no diamond went flat. Games came back after a reload, hints led home, and each of 46 showings ended on the outline and left the count and the day's best alone.
- 276 hints on tangled levels, of which the slowest took a quarter of a second, and a kept game of 600 moves.
- Storage that's full, blocked or cut short, two tabs, and coming back by the browser's Back.
- Odd links, paths and queries, the date in five time zones, and nine screen sizes from 320 by 568 up.

### Bug

**A reload can open a level that was never played, in place of the one being played.**

- Input: with nothing saved, open the page in two tabs. In the second, choose level 5 under Levels, make no move, and close the tab. In the first, swing A one notch left and C two left on level 1. Reload.
- Right answer: level 1, with Moves 2. README.md says that the browser keeps "the level that you're on", and it and the daily wall's ticket both say that the plain address opens "the last level played".
- What it did: it opened "5. A tight bundle", with Moves 0.

### For the owner to decide

README.md names each of these gaps, and each was seen.

1. **A day can say "no hints" after a hint, if the browser can't save.** Fill the storage, open 28 February, press Hint, reload and finish. It says "9 moves, no hints", and that's saved as the best with no hints once there's room. Nothing says that the hint wasn't saved.
2. **One move in a stale tab replaces another tab's game, with no warning.** Open level 1 in two tabs, and make four moves in the first and then one in the second. Reload the first. It has that one move, and the four are gone.
3. **Watching a day's wall counts as a hint,** which the ticket didn't ask for. Every later finish of that day says "with hints". The tray warns first, and the earlier best stays.
4. **A newcomer's advice can come back.** Make a move on a day's wall, undo it and reload. The ticket has the advice only until a move has been made there.

### Also seen, and not counted as bugs

- On a phone, the notice "Your changes couldn't be saved" covers a finished level's three buttons while it's up.
- On a phone, the calendar's stars hang 2 pixels below their day's button.
- The twelve levels' results are saved as one text. With its last character cut off, the sheet shows 0 of 36 stars.
