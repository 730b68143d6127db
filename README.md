# Dolphin in the Flooded Forest

When the Amazon floods, river dolphins swim among the trees. In this puzzle, which runs in a web page, you
raise and lower the river so that a pink dolphin can reach her calf and bring it back to the main channel.
Swimming is free, so the aim is to change the river as few times as you can.

It's for anyone who likes to think a few moves ahead. Eight forests each teach something, and four more put it
together. You can also make your own, and send them to friends as links.

## Start and play

You need Stet, and node 22.15 or later. Run this in the project's folder, and open http://127.0.0.1:8080.

    stet run --watch

The first forest is Over the Bank, where the calf is cut off in a pool. These keys win it:

1. Press **W** twice, which raises the river over the bank.
2. Press **↑** four times, **→** five times and **↑** once, to reach the calf.
3. Press **↓** five times, to lead it home. The page says "2 changes. It can't be done in fewer."

You can also click or tap the water to swim. **S** lowers the river, and resting the pointer on Raise or Lower
shows where the logs would go. To be told about a tile, point at it, or look about with **Shift** and the arrow
keys. **R** restarts, **H** gives a hint, **N** shows the ground's heights, and **?** lists the other keys.
**Z**, **Ctrl+Z** and **Cmd+Z** undo, here and in the maker, except while you're typing.

A forest's par is the fewest changes that win it. Par earns three stars, up to two changes more earns two, and
any other win earns one. The browser keeps your best scores, the open forest and your settings.

## Rules that must always hold

- Water fills only the hollows that are connected to the river at its present height.
- A pool that's cut off stays at the level of its lowest rim.
- Logs never rise through branches.
- A change that would strand either dolphin is refused.
- When the page says that water at some level would cover a tile, the river at that level does cover it. Of a
  hollow that it can't reach even at its highest, the page says that the river can't get in.
- A forest that's offered for play can be won in its par and no fewer, and following the hints from its start
  does so.
- A shared link opens exactly the forest that was shared.
- No saved forest or score is lost, except by the player's own editing or deleting. One that can't be read
  isn't shown, though.
- A double press of a button, or a pinch, never alters a forest's tiles or costs a best score. Two presses of
  Undo are still two steps back.
- Advice is shown as it was saved, and is never treated as markup. It never changes how a forest plays, or its
  verdict.

## How a forest works

- Tiles join by their sides and never by their corners. Water flows round trees, and none leaves by the edge.
- Dolphins keep to the surface. Trees and logs close the way, and so does a branch once the water reaches it.
- A dolphin is stranded if she's left dry or held under a branch. A change that only leaves no way to win is
  allowed, and Hint then says so.
- In a change, the water moves first. Then the logs that are afloat in the river drift along the arrows, until
  they meet still water, a bank, a tree, a branch, another log or a dolphin. Pools have no current.
- Logs take turns to drift, a tile at a time, in the order in which they lay when the forest began: from north
  to south, and from west to east in a row. That settles which goes first where two currents merge.
- A log that's aground is a dam one level high. It floats off once the river covers its tile, so it can hold
  a pool in but never keep the river out.
- The calf waits until its mother swims onto its tile, and follows her from then on. A click takes her by the
  shortest way round the waiting calf. If there's none, or you click the calf, it's the shortest way of all.
- Every forest starts as a flood to its highest level has left it. No log drifts until the first change.

## Make a forest and share it

1. Press **F** to open Forests. Press the copy button on any forest, or New forest, which has 12 columns and
   9 rows. The forest opens in the maker, and is saved under My forests as you edit it.
2. Choose a brush, and click, tap or drag on the forest. Or move with the arrow keys and paint with **Space**,
   while **G**, **B**, **C** and **O** step through the grounds, the branches, the currents and what's on a tile.
3. Watch the verdict under the name. Once it gives a par, press **P** to play, or Share to copy a link.
4. Send the link. Whoever opens it can play the forest, and press Keep to add it to their own.

For example, copy Over the Bank, and press **↑** three times, **→** three times, **G** five times and **Space**.
That lowers the bank at column 6, row 5, and "Par 2" becomes "Par 1".

**Tiles.** The ground is the main channel, or has a height of 0 to 4. A branch is at 2 to 4, and at least two
above the ground. A tile has at most one tree, log or dolphin, and a forest has at most four logs. The river's
highest level is 2 to 4, and it starts at 1 to that. An edit that would break these limits, or remove a dolphin,
is refused with its reason, and a drag skips such a tile and goes on. Anything that's put on a tree or a log
takes its place, but a dolphin that's only dragged across leaves it there.

**Undo** takes back an edit, or a whole drag. If two tabs have one forest open, each shows the other's edits,
and can undo only its own since then.

**The verdict** is "Par N", or the first of these that holds: there's no main channel, arrows run in a ring, a
dolphin would start stranded (the mother is named first), swimming alone wins, there's no way to win, or it's
too tangled to check. Only a forest with a par can be played or shared.

**A name** has 1 to 40 characters, and **advice**, which is shown under the name in play, has up to 200. Both
are counted as Unicode code points, once the spaces at their ends have been dropped. **Enter** saves them. In
advice, each line break first becomes a space, and too long a text is refused and stays in its box. If only
spaces are left, even ones of no width, the forest has no advice and shows the usual sentence. Advice is saved
whatever the verdict, and Undo leaves it alone. A copy of a made forest gets its advice, and a new forest or a
copy of one of the twelve has none.

**A best score** belongs to one made forest, with the tiles and levels that it had when it was won, so it's back
if an edit is undone. It outlasts renaming and new advice, isn't copied, and never counts toward the twelve's
36 stars.

**A link** holds a whole forest, its name and its advice, and opening it works out the par afresh. Nothing is
added to My forests until Keep, which brings along any score that has been won there. Keep adds nothing if the
forest is there already with the link's tiles, levels and advice, and either has the link's name or was kept
under it. Otherwise it adds another, so it never writes over anyone's edits. A link that's cut short, breaks the
limits or has no par gets a message, and alters nothing that's saved.

### The form of a link

A link is the page's address, then `#forest=NAME~ADVICE.`, or `#forest=NAME.` if there's no advice, and then
these, with nothing between them:

| | |
|-|-|
| The size | `L` for 12 columns by 9 rows, or `S` for 11 by 8, which some of the twelve are |
| The levels | A digit for the highest, and then one for the start |
| The land | A letter for each tile, row by row from the north-west. Counting `a` as 0, it's the ground + 6 × the branch. The grounds are the main channel and then heights 0 to 4, and the branches are none, 2, 3 and 4 |
| What's on it | Another letter for each tile: what's there + 5 × the current. Those are nothing, a tree, a log, the mother and the calf, and none, north, east, south and west |

NAME and ADVICE are their UTF-8, in URL-safe base64 with no padding. Advice that's blank, too long or has a
line break in it breaks the limits.

## How the page behaves

**A press that closes a dialog or opens a forest counts once.** The next press is ignored if it's the same key,
or within 40 pixels of the same spot, and comes within half a second of letting go. Holding the key does no
more either. Any other press works at once, and so does Escape.

**A pinch** begins when a second finger lands, anywhere on the page. In the maker it cancels the stroke that's
under way and leaves nothing to undo, and nothing is painted until every finger has lifted.

**In a window** of at least 320 by 256 pixels, the whole forest has a space of at least 220 by 180, in play and
in the maker. If that leaves no room for the panel beside it, everything goes in one column, and the page may
scroll up and down. It never scrolls sideways.

**The picture** gives the main channel an edge and a label. The label goes on free tiles that have no arrow, and
if its piece of channel has none, its two words go on either side of the arrows. Trees and high ground never
hide a dolphin, a log or the tile that's being edited. A tree that's in the way turns faint. The maker draws
heights at a third of their usual size, and so does the game if a cliff could hide the water behind it. If the
browser's graphics restart, every picture is painted again as soon as they're back.

## Known limits

- Stet's pages are experimental, and this one has been tried only in Chromium. Nobody has tried a real phone or
  a screen reader, or listened to the sounds.
- A screen reader is given the messages, the dolphins' places and each tile that's looked at, but not where a
  hint's ring is.
- A letter's key goes by the letter that it types, so in a layout such as Russian you have to use the buttons.
- A reload forgets the attempt that's under way. A score in a link's forest that hasn't been kept is forgotten
  then too, or when another forest is played.
- The maker's Undo lasts only until another forest is opened there, even just to look, or the page is reloaded.
- If two tabs save the same forest in the same instant, the later save wins.
- A forest that was made here, and not kept from a link, is known only by its present name. So once it's
  renamed, keeping its old link adds a second.
- A made forest that can't be read is counted in My forests, and left alone.
- The twelve's scores are saved together. If one can't be read, none is shown, with no message, and the next win
  starts them afresh. The unreadable ones stay in the browser's storage.
- A search stops at 2,000 positions, on any device. A position is the water, the logs, the stretch that the
  mother can swim in, and whether the calf is waiting. A forest is too tangled if more than that many take fewer
  changes than a win does. The twelve need 300 at most, and reaching the limit has taken about three seconds.
  Off the line that the hints lead along, a hint in a made forest may pass the limit too, and then says that it
  can't tell.
- How to play says that where logs meet, the one from further north goes first, which isn't so at every merge
  of a made forest. It also lists Undo twice, once for each key.
- A high branch can cover the channel's label, a dolphin or a log on the tile north of it.
- A pinch on the maker's forest doesn't zoom, and a thumb that rests on the page stops a finger from painting.
- A very short window stays scrolled where it was when a forest is chosen, so you may have to scroll up.

## What's proved

Stet proves these for every forest that could be drawn, and every order of moves. They're about the answers
that the rules give. What the page does with those, and what the browser saves, is only tested.

- **Water.** The river covers just the tiles that lower ground joins to the channel, all at one level, and a pool
  is exactly as high as its lowest rim, counting dams. A rise only adds to the river, and a fall drains only water
  that has a way out. The river stays out of a hollow until it tops the ground round it, and as it falls, the
  hollow keeps its water up to that ground, or to one level more where a log lies on it.
- **The words for a tile** promise water only at a level at which the river gets there. Bare, dry ground that it
  never gets to is said never to flood if it's at or above the highest level, and is otherwise called a hollow
  that the river can't get into.
- **Logs** stay below branches, don't move while one holds them down, and are never on each other or on a dolphin.
  They drift by turns as given above, until none can move, unless a current runs in a ring.
- **Dolphins** are never stranded. A change is refused just when it would strand one or there's no such level,
  for a true reason, and then alters nothing. Any other moves the river by one level, and counts as one.
- **Swimming** goes a tile at a time, and changes neither the water nor the count. The calf waits and follows as
  given above. A route is found whenever there is one, and is the shortest, going round the waiting calf if it can.
- **A game** starts with the dolphins and logs where its chart has them, no changes, and just the water that the
  last flood would have left. It's turned down only if its levels don't suit it, or a dolphin or a log has no room.
  It's won just when both dolphins are on one tile of the main channel.
- **A preview** marks just the dolphins that would be stranded, and the tiles that each moving log would pass.
  The animation is given only paths that end where the logs are, and never cross a dolphin.
- **Scores** in the twelve are recorded only for a win, and that never loses a best score, makes one worse or
  changes another forest's. A made forest's best is the fewest changes among its saved wins with its present
  tiles and levels. The stars are as given above.
- **A made forest** keeps to the limits on tiles, and has one of each dolphin. An edit is refused just when it
  would break that, for a true reason, and then changes nothing. Any other changes only what it names, except
  that a dolphin leaves her old tile. The game is given those same tiles.
- **The verdict** reports a missing channel, a ring or a stranded dolphin just when that's the first fault, and
  names a dolphin who is stranded. A forest with a par has none of those, and its par is at least 1.
- **A link** reads back as just what it was written from, and as no forest at all if it's cut short anywhere.
- **Advice** is one line of at most 200 characters. It's trimmed, and then cleared, refused or taken as given
  above, and a line that needs no tidying is never altered. A copy gets it, and it has no part in how a game starts.

The proofs are about calls that return, and nothing says that the code never panics. Starting a forest, a
change, finding a route, the search and a verdict are proved to end. The claims on the river and the pools use
the code's own definitions of which ground lets water by and how high a dam is, though the one on banks and dams
doesn't. Those on edits use its definitions of what each brush sets, and of a branch's room.

## What's only tested

- **Pars, hints and the other verdicts** are only tested. A search of every stroke and change checks the pars of
  the twelve, and the solver and the verdicts in generated forests. From every position in the twelve, it checks
  that the hint keeps to the fewest changes, or rightly says that there's no way to win. Following the hints wins
  in par, and in the twelve and in small forests it does so even with the tightest limit that gives a par.
- **Water.** Examples, and a model in which water seeps, show that banks and dams hold back no more than they
  should. That the last flood reached the highest level is only tested, and the verdict on a stranded dolphin
  depends on it.
- **Charts and links.** Tests check how a chart is read, the form of a link, and that a ring's marked tile is on
  it. In the twelve, they check that no current runs in a ring or onto the waiting calf.
- **Advice.** Tests check what becomes of each line break, and that advice is saved, kept, left alone by Undo and
  shown as plain text.
- **Saving.** Tests cover two tabs, an unreadable record, a full disk, Keep and deleting. They check that a made
  forest saves only real wins, and never loses a better one or another forest's.
- **The page.** Tests check that it gives the rules the right tile, link, forest and count, and that the animation
  ends on the game that's being played. They cover its controls, dialogs, undo, restart and other words, repeated
  presses, pinches of two to five emulated fingers, and its layout in 60 sizes of window.
- **The picture.** Tests read back its pixels. They see that each height has a digit, but don't read it. A script
  crashes Chromium's GPU process, and compares every canvas before and after.

The sounds and the scenery have no tests. That the page responds during a search was only checked by hand.

## The code

    stet test       # needs Chromium. --scripts adds the script in test/
    stet prove      # proves the claims
    stet release    # writes the site to site/dist

The styles are in site/style.css, and the rest is in site/src. Start with navigation.stet, which says what's open,
and play.stet. rules/ has the game and the maker's rules, with no vars or views. puzzles/ has the forests as
charts, picture/ has the drawing, and maker/ has the maker, which begins at editing.stet. The page tests share
helpers.tests, and those of the layouts are in layout.tests.

The page uses Stet's look, icons, dialogs, tooltips, shortcuts, undo, records and workers. It leaves out toasts,
because a message here has to stay until the next move, and extra/zoomable, because the whole forest always fits
and its arrow keys are needed for swimming. It leaves out extra/gestures, because a drag paints and never pans,
and tabs, because My forests shares one list with the twelve that it copies from.
