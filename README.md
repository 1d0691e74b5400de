# Fold the Lattice Wall

This is a puzzle for the browser, about the folding wall of a herder's felt house. The wall is a lattice of equal slats, pinned into diamonds. A *strip* is a row of parallel slats, and when you swing one, every strip that's braced to it follows. You swing strips and move braces until the wall fills a dotted outline, on a cart or round a doorway, in as few moves as you can. There are twelve levels, and a new wall every day.

## Try it

You need Stet and Node 22.15 or later. Run this in the project's folder, and open http://127.0.0.1:8080.

    stet run --watch

A first visit opens level 1. The red panels are its braces. Each strip has a round *tag*, which says how many notches it has to swing, and which way. To finish in *par*, the fewest moves possible, drag each of these tags until its 2 turns into a tick, and then let go:

1. Drag the leftmost tag to the left. Two more get their ticks, since braces link their strips to this one.
2. Drag the leftmost tag that still has a number to the left.
3. Drag the rightmost tag to the right. Again, two more follow.
4. Drag the last tag that has a number to the right.

The *tray* under the wall now shows three stars, and says "On the cart in 4 moves. That's par. No herder does it better." Later levels need a brace moved: drag it, or click it and then a free diamond. Everything works by touch and by keyboard too, and `?` lists the keys.

These commands check the program. The tests need Chromium, and take about ten minutes.

    stet prove
    stet test --scripts

## Rules that must always hold

1. Slats never change length.
2. A swing turns the strips that are linked to it through braces, all by the same amount, and no others. They're the same strips whichever is pulled, and a braced diamond keeps its exact angle.
3. No diamond is ever flat or inside out, even in passing, and nor is a half diamond in the rim. A swing is refused exactly when it would break that rule or pass the end stop. A refused move changes nothing, and its reason is true.
4. A brace can move to any free diamond and nowhere else, so it's never set down, doubled up or lost. Moving it changes no angle and no other brace.
5. The count is honest: the wall can be reached from its start in that many moves, and no move adds more than one. Undo puts back the wall and the count from before the last counted move.
6. A wall is done exactly when every strip has the outline's angle, wherever the braces are.
7. Every wall can be done in par and never in fewer moves, and a date gives everyone the same wall.
8. Show me how goes from the wall's start to its outline, in exactly par legal moves.
9. A kept game comes back exactly as it was left, or not at all.
10. While the browser can save, no move replaces a kept game that its tab wasn't showing.
11. Reloading, restarting, a damaged game, following another tab and watching Show me how never earn a result, a star or a day of the streak. Nor do they lose one, unless it's a reload and the browser couldn't save.
12. Playing one day never changes the results or the kept game of another day, or of a level.
13. A result says "no hints" only if that wall had shown none before it.

## The other rules

### Playing

- A notch is 15°, and the end stop is at 165° from level, either way. Distant parts of a tangled wall may pass through each other, the door or the cart's rails.
- A swing of any size is one move, and so is moving a brace. Swinging the same strips again, or moving the same brace again, only adjusts that move. Undo and hints are free.
- Par earns three stars, up to three moves more earn two, and any other finish earns one.
- Every slat that will turn lights up first. A drag on any slat stops at the last notch that's allowed, and letting go makes that much of the swing. Held within 16 pixels of the screen's left or right edge, it goes on by a notch every 0.6 seconds.
- With a brace in hand, a press goes first to a free diamond's dashed ring, then to a tag or a brace's stud, and then to the rest of a free diamond. A drag to a ring ends where a click there would, even where the wall overlaps itself.
- A brace lands where its preview showed it, so Enter on a ring takes any diamond that the pointer has since moved to.
- A hinted brace gets the focus, and stays in hand wherever Tab goes. One that you picked up yourself is let go when a tag gets the focus.
- If a click opens or finishes a level, opens or closes a sheet, or starts or stops a showing, another at the same spot within half a second does nothing.

### What the browser keeps

- Each level and each day keeps its best result and its unfinished game. A game has the angles, the braces, the count and all that Undo could take back, but not a hint or what's in hand. The Levels sheet marks each unfinished game, and a finished wall opens at its start.
- Restart clears an unfinished game without asking. Undo brings all of it back, even after a second Restart, a hint or a refused move. That chance ends when you make a move, open another wall, reload or follow another tab. Undo never brings back a finished game after Play again.
- A game that's damaged or has an illegal move is dropped alone, and so is a day's damaged result, which leaves a gap in the streak. A damaged note of a hint still counts as a hint.
- A reload stays on its tab's own wall. A new tab at the plain address opens the *last level*, which is the one last chosen or moved on in any tab. Undo and a Restart that clears a game count as moving, but a hint, a reload and following don't.
- When another tab changes the unfinished game that's open, this one *follows*: it silently shows what a reload would, and drops its hint and whatever is in hand. A tab that was asleep follows when it comes back into view. If a move, Undo or Restart comes first, that only brings it up to date.
- A finish or a showing stays on the screen. If another tab has since begun that wall, Play again or Undo opens that game.
- If the browser can't save, play goes on, and each tab keeps its own games and days' hints and results until a reload. It follows no other tab, and no older save comes back. A day's finish says that it couldn't be saved, and each move on that day tries again. Once there's room, the first tab to save leads, and the others' unsaved games of that wall are lost.

### The daily wall

- Each date from 2027-01-01 to 2099-12-31 has a wall. Par is 5 on Monday and Tuesday, 6 on Wednesday and Thursday, 7 on Friday and Saturday, and 8 on Sunday. The scenery changes on the first of March, June, September and December.
- Carts and doorways alternate, any seven days in a row have five lattices or more, and each wall needs a brace moved. None is one of the twelve. They come round every 378 days, with no result, game or hint from the last time.
- The Levels sheet has a Today tile, and a calendar from January 2027 to today, by the device's local date. An open sheet follows the date, but shows another tab's games and days' results only when it's opened again. Midnight never swaps the wall under a player.
- A day's address ends `#day=2027-03-01`. Opening a level clears that, and going from a day to the plain address opens the last level. Opening a wall adds no step to the browser's history.
- A link to tomorrow opens too. For a later day, or anything else after the `#`, the page says why there's no wall, and shows the tab's own level if it was on one, or else the last. That address stays until another wall is chosen.
- A day's tray says to drag the tags and the braces, until a level has been finished or that day has had a move. Undo and Restart don't bring that advice back, unless a reload then finds the day with no game and no result.
- A day keeps its best with no hints too. Both bests show under its title, on the Today tile and when the pointer rests on it in the calendar. Its stars are no part of the levels' 36.
- Once a day's wall has shown a hint, every later finish of it in that browser is "with hints". Show me how counts as one, since it gives away every move. The tray warns of both beforehand.
- The streak counts consecutive days that were finished on or before their own dates, with hints or without. It ends today, or yesterday while today's is unfinished, and is otherwise 0. A late finish earns stars, but neither mends a streak nor breaks one. Tomorrow's wall counts once its date has come.
- Share copies two lines about the finish that's showing, which may not be the best. If copying is refused, the text is shown to select.

### Show me how

- A finish over par offers this *showing* of a shortest solution. Each move takes two seconds: one with its tag or brace ringed and its strips lit, and one to make it.
- Meanwhile the tray counts the moves and says each in words, and Moves keeps the player's own count. The wall takes no move, hint or Undo. There are no tooltips, since one would take the Escape.
- The player's finish comes back after the last move, or at once on Stop or Escape. Stop takes the place of Show me how, so a late press only starts it again.
- R, a sheet, another wall, a link with no wall and a reload each end it, and then do what they do on any finished wall.

### Screens

- A tag with a number is at least 28 pixels across. Close stays in view however far the Levels sheet is scrolled.
- With a browser font of over 16 pixels, a phone's rows wrap and the page scrolls down, from the scenery too. Buttons with words lose their icons, Today scrolls with its sheet, and the calendar's weekdays and stars grow only as far as seven days fit across.
- With forced colors, the ruler's marks and the calendar's dot take the theme's colors, and the open wall has a frame on the Levels sheet. The scene keeps its own colors.

## Known limits

- Stet's pages are experimental, and this one has only been tried in Chromium.
- A day can say "no hints" after a hint that the browser couldn't save, in another tab or after a reload, and nothing says that the hint wasn't saved. So can another browser, or one whose data has been cleared.
- If two tabs move within a few milliseconds of each other, one move may be lost, since a browser has no lock on what it saves.
- The twelve levels' results are saved as one text, so damage to it can lose them all.
- On a phone, the notice "Your changes couldn't be saved" covers a finished level's buttons while it's up.
- At the usual font size, a calendar day's stars hang 2 pixels below its button.
- With a Russian keyboard layout, the Z key doesn't undo.

## What's proved, and what's only tested

`stet prove` shows that these hold for every input:

- Rules 2 to 6 hold for every wall, and for every move that's played or previewed. Any swing can be swung back, a strip's reach is exactly the swings that are allowed, and a pull goes as far as it may. The end stop is blamed only if no diamond is in the way.
- In every frame while the wall glides, each braced diamond has its exact angle and every diamond is at least a notch from flat. A strip that's in place stays there, and any other gets nearer and never goes past.
- An unfinished game and a day's result each read back exactly from their saved text. However a game's text is damaged, any game that opens from it is unfinished, and came from its start by legal moves that each count once.
- Restart goes back to the start, and Undo then gives back the whole unfinished game. Undo never finishes a wall.
- A save looks first, and never replaces or removes any game but the one that it's told its tab was showing. Each game, and each day's result and hint, is saved in a place of its own.
- Following makes no sound, records no finish and writes only a test for room. Watching makes no move and earns no result. It saves only a day's note of a hint, and any result of that day that couldn't be saved before.
- Recording a level's result never takes away a star, and changes no other level's best. Adding a finish to a day's result keeps the fewest moves, the fewest with no hints, and whether any was on time. Given the days that were on time, the streak is the whole run that ends today, or else yesterday.
- A day's hint or showing is noted in the tab, which tries to save that note. A finish is "with hints" exactly when the tab has such a note or finds a saved one.
- A day's link opens it for anyone who's no more than a day behind, and no link opens a day later than tomorrow.
- A showing's moves begin at the wall's start, and each is legal and follows on from the one before.

A few things are checked as the page runs, and it panics if they fail. Every start and outline is a sound wall, the search for hints finds a way from the start, each hinted move is legal, and a showing ends on the outline in exactly par.

Nothing else is proved. The other rules rely on tests, and so does the way that the page uses the proved parts: which move a gesture asks for, what it draws, when it catches up, what it saves and where, and what it finds in the storage. These tests are worth knowing about:

- For rule 7, a search with its own model of the moves tries every shorter way on all 390 walls, and another test compares that model with the game. Each of those walls can be done in par by its hints and by its showing, can't fill its outline at other angles, and clears any door. A checksum shows that no date's wall has changed.
- Hints also untangle randomly scrambled walls, though not always by the shortest way. Where their search finds none, they retrace your moves until it does.
- For rule 1, tests measure the slats in the SVG, at rest and in motion. They find the panels, the stripes and the lit diamonds by the slats along their sides. The drawing catches up in half a second, or at once under reduced motion.
- The proofs take a wall's lists of diamonds and half diamonds as given. Tests check those lists, and that diamonds which share a pin never overlap.
- A checksum catches damage that leaves other legal moves, though not someone who works out a new one.
- Scripts check that every button and line of text is whole and uncovered, on ten screens, at four font sizes and on four phones either way round. They also check in pictures that lit slats stand out, and that forced colors hide nothing. At 390 by 800, no wall starts with tags that overlap, even with a 24 pixel font. A hint's place is read out only with the hint.

Measured by hand, a day opens in under 0.1 seconds, or 0.75 with a result saved for every day, and the slowest hint on a badly tangled wall took 0.8 seconds. Nothing checks the sounds, or the other colors.

## The code

The page is in site/src, with its tests beside it and their shared steps in site/src/helpers. The scripts that drive the built page are in test/. The program in maker/ printed site/src/daily_walls.txt. Don't change that file, since people have played its walls.

| Files | What they have |
|-|-|
| lattice, wall, game, visit, glide, solution, kept, progress, best, streak, link | The rules as plain functions, with their claims |
| levels, day, daily, puzzle, sketch, solver, route | The puzzles, and the search for hints |
| shelf, diary, level_results, bookmarks | What the browser keeps: games, days' results and hints, levels' results, and the last level |
| play, hand, hints, showing, complaints, day_results, newcomer | The page's state |
| commands, changes, following, keys, double_clicks, share, device, sound | What acts on that state. Each move, Undo and Restart goes through changes, which catches up and saves |
| scene, motion, geometry, framing | Which wall is on the stage, and where its parts are |
| The rest | The views, and their words |

The spec functions, `Board` in levels.tests, helpers/drawing.tests and the search in maker/ each work things out in their own way. Don't merge them with the code that they check.

The page uses Stet's look, icons, dialog, shortcuts and tooltips. It leaves out extra/undo, whose history can't be counted or adjusted, and extra/sortable, since braces aren't in a list. The calendar has nothing to sort, so it isn't an extra/data_table, and the view fits itself, so there's no extra/zoomable. The tray does the work of widgets/toasts, and the shortcuts and Tab do that of widgets/list_keys.
