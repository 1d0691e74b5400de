# Fold the Lattice Wall

A puzzle about the folding wall of a herder's felt house. Swing one strip of the lattice, and every strip that's braced to it follows. Twelve levels go through a year of folding the wall onto a cart and bending it round a doorway, in as few moves as you can. There's also a new wall every day, with a streak to keep and a result to share.

- **Swing a strip** by dragging any of its slats left or right. Its tag says how many notches it still needs, and every slat that will turn lights up first.
- **Move a brace** by dragging it, or by clicking it and then a free diamond.
- **Reach the dotted outline** in par for three stars. Undo and hints are free, and after a finish over par, Show me how plays a shortest way. It all works by touch or by keyboard, and `?` lists the keys.

The browser keeps your best results, the level that you're on, and the half-played wall of each level and day.

    stet run --watch    # serves it at http://127.0.0.1:8080, and needs Node 22.15 or later
    stet test           # some of the page tests need Chromium
    stet test --scripts # also checks the built page's highlight, large text and forced colors
    stet prove

It's written in Stet, whose pages are experimental. It has only been tried in Chromium.

## Where the brief was silent

- A notch is 15°. The end stop is at 165° from level, either way, and it stops a swing as a diamond does.
- A flat diamond counts as inside out. The half diamonds in the rim follow the same rule, so that neighboring diamonds can't pass through each other.
- Distant parts of a tangled wall may pass through each other, and the wall may pass through the door or the cart's rails.
- A drag that goes too far stops at the last notch that's allowed, and letting go makes that much of the swing.
- A drag that's held within 16 pixels of the screen's left or right edge goes on swinging, a notch every 0.6 seconds, as far as is allowed.
- With a brace in hand, a press goes to a free diamond's dashed ring first, then to a stud or a tag, and then to the rest of a free diamond. A brace that's dragged to a ring goes where a click on that spot would send it, even where the wall overlaps itself.
- A brace lands where its preview showed it. So Enter on a ring takes the diamond that the pointer has since moved to, if there is one.
- A brace hint puts the focus on its brace, which stays in hand wherever Tab goes. A brace that you've picked up yourself is let go when a tag gets the focus.
- If a click opens or finishes a level, opens or closes a sheet, or starts or stops a showing, another at the same spot within half a second does nothing.
- A swing of any size is one move, and so is moving a brace. Swinging the same strips again, or moving the same brace again, adjusts that move and costs nothing.
- A level is done when every strip has the outline's angle, wherever the braces are.
- Par is the shortest solution there is. Up to three moves more earn two stars.
- With a browser font of over 16 pixels, a phone's rows wrap and the page scrolls down, from the scenery too. Buttons with words lose their icons, and Today scrolls with the rest of the Levels sheet. The calendar's weekdays and stars grow only as far as seven days fit across.
- With forced colors, the ruler's marks and the calendar's dot take the theme's colors, and the open wall has a frame on the Levels sheet. The scene keeps its own.
- A tag with a number is at least 28 pixels across, however small the wall is drawn.

## Half-played walls

- Each level keeps its own unfinished game, through a reload and through visits to other levels. That's the angles, the braces, the count and all that Undo could take back, but not a hint or what's in hand.
- The Levels sheet marks each level that has such a game, with its count. A finished game isn't kept, so that level opens at its start.
- Restart clears an unfinished game without asking. Undo brings all of it back, until you make a move, open another level or reload, or another tab changes that game. A second Restart doesn't lose that chance, and nor does a hint or a refused move. Undo doesn't bring back a finished game after Play again.
- A kept game comes back exactly as it was left, or not at all. One that's damaged, or has an illegal move, is dropped alone: its level opens at the start, and the stars and the other games stay.
- No reload, restart or damaged game loses or invents a best result.
- If the browser can't save, play goes on. The game then lasts until a reload, and no older save comes back in its place.

## Several tabs

These must always hold:

- While the browser can save, no move replaces a kept game that its tab wasn't showing.
- Following another tab never earns or loses a result.

Which wall opens:

- A reload stays on its tab's own wall. A new tab at the plain address opens the level that was last chosen or moved on, in any tab.
- Undo, and a Restart that clears a game, count as moving on a level. A hint, a reload and following another tab don't.

Following:

- When another tab changes the kept game of the unfinished wall that's open, this one shows what a reload would: the new game with its count and Undo, or the start if that was finished or cleared. It drops its hint and whatever is in hand, and makes no sound.
- A finish or a showing stays on the screen. If another tab has since begun that wall, Play again or Undo opens that game.
- A tab that was asleep catches up when it comes back into view. If a move, Undo or Restart comes first, that only brings it up to date.
- **If the browser can't save,** each tab keeps its own game until a reload, and doesn't follow the others. Once there's room, the first tab to save its game leads, and the others' unsaved games of that wall are lost.
- A browser has no lock on what it saves, so if two tabs move within a few milliseconds of each other, one of those two moves may be lost.

## The daily wall

These must always hold:

- A date gives everyone the same wall, which can be finished in par and never in fewer moves.
- A result says "no hints" only if that wall had shown none before it.
- Playing one day never changes the results or kept game of another day, or of a level.

The walls:

- Each date from 2027-01-01 to 2099-12-31 has one. Par is 5 on Monday and Tuesday, 6 on Wednesday and Thursday, 7 on Friday and Saturday, and 8 on Sunday.
- Carts and doorways alternate, any seven days in a row have five lattices or more, and each wall needs a brace moved. None is one of the twelve.
- The walls come round again every 378 days. One that comes round is a new day's wall, with no result, game or hint from the last time.
- The scenery changes on the first of March, June, September and December.

Getting there:

- The Levels sheet has a Today tile, and a calendar from January 2027 to today. Today is the device's local date. An open sheet follows the date, but shows another tab's games, and its results for a day, only when it's opened again.
- A day's address ends `#day=2027-03-01`. Opening a level clears that, and going from a day to the plain address opens the level that a new tab would. Opening a wall adds no step to the browser's history.
- A link to tomorrow opens too. For a later day, or anything else after the `#`, the page says why there's no wall and shows a level: the tab's own, if it was on one. That address stays, so that it can be corrected, until another wall is chosen.
- Midnight never swaps the wall under a player.
- Close stays in view however far the Levels sheet is scrolled.
- A day's tray also says to drag the tags and the braces, until one of the twelve levels has been finished or a move has been made on that day's wall. Undo and Restart don't bring that back, unless a reload then finds the day with no game and no result.

Results:

- Each day keeps its unfinished game as a level does, and both its best result and its best with no hints. Those show under its title, on the Today tile and when the pointer rests on it in the calendar. Its stars are no part of the year's 36.
- Once a day's wall has shown a hint, every later finish of it in that browser is "with hints". The tray says so before the first one. An earlier finish stays "no hints".
- Damage to a day's game or result loses just that game or result, though a day with no result is a gap in the streak. A damaged note of a hint still counts as a hint.
- **If the browser can't save,** a day's hint and result last only in that tab, until a reload. A finish says so, and saving is tried again at each move on that day. Until it works, another tab or a reloaded page knows nothing of the hint, and can say "no hints". So can another browser, or one whose data has been cleared.
- The streak counts consecutive days whose walls were finished on or before their own dates, with hints or without. It ends today, or yesterday while today's is unfinished, and is otherwise 0. A late finish earns stars, but neither mends a streak nor breaks one. Tomorrow's wall counts once its date has come.
- Share copies two lines about the finish that's showing, which may not be the best. If copying is refused, the text is shown to select.

## Show me how

These must always hold:

- What's shown goes from the wall's start to its outline, in exactly par legal moves.
- Watching isn't finishing: it earns no star, best or streak, and costs none.

The showing:

- A finish over par, on a level or a day, offers Show me how. It plays a shortest solution from the start, two seconds a move: one with the tag or brace ringed and its strips lit, and one for the move.
- Meanwhile the tray counts the moves and says each in words. Moves keeps the player's own count, and the wall takes no swing, brace move, hint or Undo.
- The player's own finish comes back after the last move, or at once on Stop or Escape. Stop takes the place of Show me how, so a press that comes too late only starts it again.
- There are no tooltips meanwhile, since an open one would take the Escape.
- R, a sheet, another wall, a link with no wall and a reload each end the showing, and then do what they do on any finished wall.
- **On a day's wall, watching counts as a hint,** since it gives away every move. Otherwise a copied solution would be shared as "no hints". The tray says so beforehand. The finish that's showing and any earlier best stay as they were.

## The rules that it keeps

**Proved,** for every wall, and every move that's played or previewed:

- A swing turns the strips that are linked to it through braces, all by the same amount, and no others. They're the same strips whichever of them is pulled.
- A braced diamond keeps its exact angle through any move.
- No diamond is ever flat or inside out, and none passes through flat on the straight way from one wall to the next.
- A swing is refused exactly when it would flatten a diamond or a half diamond, turn one inside out, or pass the end stop. A refused move changes nothing, and any swing can be swung back.
- A refusal's reason is true: the diamond that it names would go flat or inside out, and the end stop is blamed only if no diamond is in the way.
- A strip's reach takes in every swing that's allowed, and no other. A pull of any number of notches goes all the way if it may, and otherwise to the last notch that's allowed.
- A brace can move to any free diamond and nowhere else, and that changes no angle and no other brace. Each is always in a diamond of its own, and no move or undo changes how many there are.
- Undo puts back the wall, and the count, from before the last counted move.
- The count is honest: the wall can be reached from its start in that many moves, and no move adds more than one.
- A level is done exactly when every strip has the outline's angle. Recording a result never takes away a star, and changes no other level's best.

**Proved,** for half-played walls:

- An unfinished game is saved as text, and reads back from that text exactly, with its count and all that Undo could take back.
- However that text is damaged, any game that opens from it is unfinished, and came from its level's start by legal moves that each count once. So the rules above hold for it too.
- Restart goes back to the start. Undo then gives back the whole unfinished game, even after another Restart, until you make a move, open another wall, reload or follow another tab. Undo never finishes a level.

**Proved,** for several tabs:

- A save looks at the kept game first, and never replaces or removes any but the one that it's told its tab was showing. That the page tells it the right one, and catches up before each change, is only tested.
- Following another tab makes no sound and records no finish. It writes nothing but a test for room, under a key of its own.

**Proved,** for the daily wall:

- A day's link opens that day for anyone who's no more than a day behind it, and no link opens a day that's later than tomorrow.
- Asking for a hint on a day's wall notes it in the tab, and tries to save that note. A finish counts as "with hints" exactly when this tab has such a note or finds a saved one. That it looks for a saved one, so that a hint still counts after a reload or in another tab, is only tested.
- Adding a finish to a day's result keeps the fewest moves, and the fewest of any finish with no hints. The day is on time if any finish came on or before its date. That the page adds each finish to the saved result in this way, and doesn't just replace it, is only tested.
- A day's result reads back exactly from the text that it's saved as.
- Given the days that were on time, the streak is the whole unbroken run that ends today, or else yesterday. Finding those days in the storage is only tested.
- Each unfinished game, and each day's result and hint, is saved in a place of its own, so saving one can't overwrite another. That the page saves to the wall that's open is only tested. The twelve levels' results are saved together, and aren't part of this proof.

**Proved,** for Show me how:

- A solution begins at the wall's start, and each of its moves is legal and follows on from the one before. That it ends on the outline in exactly par is checked each time that it's shown.
- Watching makes no move in the player's game, and earns no result. On a day's wall it counts as a hint. It saves nothing but a day's note of a hint, and the player's own result for that day if that couldn't be saved before.

**Proved,** for the angles in every frame of a glide, whatever the clock does:

- Every diamond is at least a notch from flat, and every braced one has its exact angle.
- A strip that's in place stays there. Any other gets nearer with each frame, and never goes past.

The proofs don't cover which move a gesture asks for, when the page saves or what the browser then keeps, the task that steps through the frames, or how angles become SVG. They also take a wall's lists of diamonds and half diamonds as given.

**Only tested:**

- Slats never change length. A wall holds only angles, so its rules can't stretch one, but the drawing uses floating point. Tests measure the slats in the SVG, at rest and in motion.
- The red panels fill the diamonds that are braced, and the stripes mark the one that's in the way, with the right sentence. Tests tell which diamond a shape is in by the slats that are drawn along its sides.
- The slats, tags and diamonds that light up are those of the strips that move, and the ruler shows their reach. A script checks, in a picture of level 1, that lit slats are a plainly different color.
- The drawing catches up with the wall in half a second, and at once under reduced motion.
- The page's drags, taps and keys make the moves that they should, even when they're interrupted or the window loses the focus. Adjusting the last move is free.
- What a press or Tab does with a brace in hand, that a second click does nothing on a changed screen, and that a drag at the screen's edge rests on every notch.
- Each level's game is saved at every change, and marked on the Levels sheet. A cleared game is gone after another level or a reload. Neither a reload nor a restart nor a damaged game changes a result.
- What a tab shows when another changes its game, asleep or awake, and with the storage full. Which wall a reload and a new tab open.
- A brace lands where its preview showed it, and a drag to a ring ends where a click does, on walls that overlap themselves too. A hint's place is read out only with the hint.
- Damage that leaves other legal moves is caught, by a checksum. It's no guard against someone who works out a new one.
- Reading a level's diamonds and half diamonds from its sketch, and that diamonds which share a pin never overlap.
- Any wall that fills the outline is done: no level's or day's wall can fill it at other angles.
- No level or day can be done in under par. A test tries every shorter way on all twelve levels and all 378 daily walls, with its own model of the moves, which another test compares with the game's.
- Every date up to 2099 has one of those 378, with its weekday's par. They keep to the rules above on errands, lattices, repeats and braces, and a checksum shows that none has changed.
- Every level and day can be solved in par by following the hints, and every doorway's outline clears its door. Hints also untangle randomly scrambled walls, though not always by the shortest way. Where their search finds no way, they retrace your moves until it does.
- Every level's and day's solution is a game that a player could finish in exactly par.
- When Show me how is offered, that the page draws and names its solution's moves in order and on time, what ends it, and that the player's drags and keys change nothing meanwhile. Afterward the stars, bests, streak and kept games are as they were.
- When a day says to drag the tags and the braces, and that Close stays in view on the Levels sheet.
- A hint still counts after Undo, Restart, Play again, a reload or damage, and in another tab. Playing or damaging a day changes nothing else that's saved.
- What Today, the calendar, Share and the address show and do, in other time zones and across midnight.
- At 390 by 800, every wall starts with its numbered tags at least 28 pixels across, and no tag overlaps another. None overlaps with a 24 pixel font either.
- Every button and line of text is whole and uncovered, with no sideways scrolling. A script checks ten screens, at four font sizes from 16 to 24 pixels, on four phones from 320 by 568 up, either way round. It leaves out the notice of a failed save, which can cover the buttons while it's up.
- With forced colors, light or dark, the marks and text of the header, the tray and the sheets stand out, and the ruler's four marks differ in size. A script measures them in pictures.
- How many stars a result earns, saving it, and fitting a phone.

**Checked as it runs:** a level's or day's start and outline are sound walls, the search for hints finds a way from the start, each move of a hint is legal, and a solution that's shown ends on the outline in exactly par moves. The page panics if not.

**Measured by hand:** a day opens in under 0.1 seconds, or 0.75 with a result saved for every day up to 2099.

**Not checked:** the sounds, and the other colors.

## The code

It's all in site/src, apart from the scripts, which are in test/, and the program that found the daily walls, which is in maker/. That prints site/src/daily_walls.txt. Don't change that file, since people have played its walls.

| Files | What they have |
|-|-|
| lattice, wall, game, visit, progress | The rules, with their claims |
| kept, shelf, bookmarks | A half-played game as text, with its claims, where the browser keeps it, and which level to open |
| levels, day, daily, puzzle, sketch, solver, route | The puzzles, and the search for hints |
| solution | What Show me how plays, with its claims |
| best, streak, link, diary | A day's results, streak and address, with their claims, and where the browser keeps results and hints |
| glide | The angles in each frame, with their claims |
| geometry, framing | Where things go, as plain functions |
| play, hand, motion, hints, showing, commands, keys, double_clicks, sound, device, share | The page's state |
| The rest | The views, and their words |

The page uses Stet's look, icons, dialog, shortcuts and tooltips. It leaves out extra/undo, whose history can't be counted or have its last step adjusted. It also leaves out extra/sortable, since braces move among skewed diamonds and not in a list, extra/data_table, since the calendar is a grid of buttons with nothing to sort or filter, extra/zoomable, since the view fits itself and a drag is a swing, widgets/toasts, since the tray has a line for what the page has to say, Share's confirmation included, and widgets/list_keys, since the two keys that pick a strip are listed with the other shortcuts, and Tab goes through the calendar as it does the levels.
