# Dolphin in the Flooded Forest

A puzzle in a web page. Raise and lower the river over a forest, float logs into place as dams, and
bring a pink dolphin to her calf and both back to the main channel, in as few changes as you can.
There are twelve forests. The first eight each teach something, and the last four put it together.
Players can make more, and send them to each other as links.

    stet run --watch    # serves it at http://127.0.0.1:8080
    stet test           # the page tests need Chromium. --scripts adds test/
    stet release        # writes the site to site/dist

It's written in Stet, whose pages are experimental. It has been tried only in Chromium.

## Playing

Click or tap the water to swim, or use the arrow keys. **W** raises the river and **S** lowers it.
Rest the pointer on Raise or Lower to see where the logs would go. To be told about a tile, point at it,
or look about with **Shift** and the arrow keys. **Z** undoes a change, **R** restarts, **H** gives a
hint, **N** shows the ground's heights, and **?** lists the rest. **Ctrl+Z** and **Cmd+Z** do as Z does,
here and in the maker, except while typing. A letter's key goes by the letter that it types, so in a layout
without those letters, such as Russian, use the buttons.

**A press that closes a dialog or opens a forest counts once.** The next press is a repeat, and is ignored, if
it's the same key or is within 40 pixels of the same spot, and comes within half a second of letting go.
Holding the key does no more either. Any other press works at once, and so does Escape.

In any window of at least 320 by 256, the whole forest has a space of at least 220 by 180 pixels, here and in
the maker. If that leaves no room for the panel beside it, everything goes in one column, and the page may
scroll up and down. It never scrolls sideways.

Par is the fewest changes that win, and earns three stars. Up to two more earns two. The browser keeps
your best scores, the open forest and the settings, but not an attempt that's under way. The twelve's scores
are saved together. If one can't be read, none is shown, with no message, and the next win starts them afresh.
The unreadable ones stay in the browser's storage.

## The rules

The brief gives these, and they always hold:

- Water fills only the hollows that are connected to the river at its present height.
- A pool that's cut off stays at the level of its lowest rim.
- Logs never rise through branches.
- A change that would strand either dolphin is refused.

So does this: when the page says that water at some level would cover a tile, the river at that level does
cover it. Of a hollow that it can't reach even at its highest, the page says that the river can't get in.

Where the brief is silent, the page decides like this:

- Tiles join by their sides, and never by their corners. No water leaves by the forest's edge.
- Dolphins keep to the surface. A branch closes the way at its own level and above, and trees and logs
  always do. Water flows round trees.
- Being held under a branch counts as being stranded, just as being left dry does.
- In a change, the water moves first. Then the logs that are afloat in the river drift along the arrows,
  until they meet still water, a bank, a tree, a branch, another log or a dolphin. Pools have no current.
- Logs take turns to drift, a tile at a time, in the order in which they lay when the forest began: from
  north to south, and from west to east in a row. That settles which goes first where two currents merge.
  How to play shortens this to "further north", which isn't so at every merge of a made forest.
- A log that's aground is a dam one level high. It floats off once the river covers its tile, so it can
  hold a pool in but never keep the river out.
- The calf waits until its mother swims onto its tile, and follows her from then on.
- A click's route goes round the waiting calf, by the shortest such way. If there's none, or the calf is
  clicked, it's the shortest way of all.
- A change that leaves the dolphins water, but no way to win, is allowed. Hint says so.

## Making a forest

These always hold:

- A forest that's offered for play can be won in its par and no fewer, and following the hints from its
  start does so.
- A shared link opens exactly the forest that was shared.
- No saved forest or score is lost, except by the player's own editing or deleting. One that can't be read
  isn't shown, though.
- A double press of a button, or a pinch, never alters a forest's tiles or costs a best score. Two presses
  of Undo are still two steps back.
- Advice is shown as it was saved, and is never treated as markup.
- Advice never changes how a forest plays, or its verdict.

**My forests** is under Forests. It takes a new forest, of 12 columns by 9 rows, or a copy of any other.
Each is saved as it's edited, and one that can't be read is counted and left alone. A name has 1 to 40
characters, counted as Unicode code points, after any spaces at its ends have been dropped.

**The maker.** Choose a brush, and click, tap or drag. Or move with the arrow keys and paint with **Space**,
while **G**, **B**, **C** and **O** step through the grounds, the branches, the currents and what's on a
tile. **P** plays. **Z** takes back an edit, or a whole drag, until another forest is opened in the maker, even
just to look, or the page is reloaded. If two tabs have one forest open, each shows the other's edits, and can
undo only its own since then.

A second finger, anywhere on the page, cancels the stroke that's under way, and leaves nothing to undo. Nothing
is painted until every finger has lifted. A pinch on the maker's forest doesn't zoom.

**Advice**, in the maker, sets the line that's shown under the name whenever the forest is played. Each line
break becomes a space, and the spaces at its ends are dropped. It may then have 200 characters, counted as a
name's are. **Enter** saves it. Longer advice is refused, and stays in its box. If nothing but spaces is left,
even ones of no width, the forest has no advice and shows the usual sentence. It's saved whatever the verdict,
and Undo leaves it alone. A copy of a made forest gets it, and a new forest or a copy of one of the twelve has
none.

**The limits.** A tile's ground is the main channel, or has a height of 0 to 4. A branch is at 2 to 4, and
at least two above the ground. A tile has at most one tree, log or dolphin, and a forest has at most four
logs. The river's highest level is 2 to 4, and it starts at 1 to that. An edit that would break these, or
remove a dolphin, is refused with its reason. A drag skips such a tile and goes on. Anything that's put on
a tree or a log takes its place, but a dolphin that's only dragged across leaves it there.

**The verdict** is "Par N", or the first of these that holds: there's no main channel, arrows run in a
ring, a dolphin would start stranded (the mother is named first), swimming alone wins, there's no way to
win, or it's too tangled to check. Only a forest with a par can be played or shared. Like the twelve, it
starts as a flood to its highest level has left it. Its logs don't drift until the first change.

**The search's limit** is 2,000 positions, on any device. A position is the water, the logs, the stretch
that the mother can swim in, and whether the calf is waiting. A forest is too tangled if more than that
many take fewer changes than a win does. The twelve need 300 at most, and reaching the limit took about three
seconds on the machine that this was written on. Off the line that the hints lead along, a hint in a made
forest may pass the limit too, and then says that it can't tell.

**A best score** belongs to one made forest, with the tiles and levels that it had when it was won, so it's
back if an edit is undone. It outlasts renaming and new advice, isn't copied, and never counts toward the
twelve's 36 stars.

**A link** holds a whole forest, its name and its advice. Opening it works out the par afresh, and adds nothing
to My forests until Keep, which brings along any score that has been won there. Until then, that score is
forgotten on a reload, or when another forest is played. Keeping it again adds nothing, even if the forest that
Keep added has been renamed. But one that was made here is known only by its present name, so once that's
renamed, keeping its old link adds a second. If it has been edited since, or its advice isn't the link's, the
link's forest is added beside it too, so Keep never writes over anyone's advice. A link that's cut short, breaks
the limits or has no par gets a message, and alters nothing that's saved.

A link is the page's address, then `#forest=NAME~ADVICE.`, or `#forest=NAME.` if there's no advice, and then
these, with nothing between them:

| | |
|-|-|
| The size | `L` for 12 columns by 9 rows, or `S` for 11 by 8, which some of the twelve are |
| The levels | A digit for the highest, and then one for the start |
| The land | A letter for each tile, row by row from the north-west. Counting `a` as 0, it's the ground + 6 × the branch. The grounds are the main channel and then heights 0 to 4, and the branches are none, 2, 3 and 4 |
| What's on it | Another letter for each tile: what's there + 5 × the current. Those are nothing, a tree, a log, the mother and the calf, and none, north, east, south and west |

NAME and ADVICE are their UTF-8, in URL-safe base64 with no padding. Advice that's blank, too long or has a
line break in it breaks the limits.

**The picture** gives the main channel an edge and a label wherever it is. Trees and high ground never hide
a dolphin, a log or the tile that's being edited. A tree that's in the way turns faint. The maker draws
heights at a third of their usual size, and so does the game if a cliff could hide the water behind it.
The label goes on free tiles that have no arrow. If its piece of channel has none, its two words go on either
side of the arrows. A high branch can cover the label, a dolphin or a log on the tile north of it.

If the browser's graphics restart, every picture is painted again as soon as they're back.

## What's proved

These hold for every forest that could be drawn, and every order of moves. They're about the rules' answers.
What the page does with those, and what the browser saves, is only tested.

- **The river** covers just the tiles that lower ground joins to the main channel, all at one level. A
  rise brings water to no other tile, and takes none away.
- **A pool** is exactly as high as its lowest rim, counting dams: its water has a way out to the channel
  at its own height, and none below that. A fall takes water only from tiles that have a way out.
- **A promise of water** is true. If the words for a tile say that water at some level would cover it, the river
  has that level, and gets to the tile there. Dry ground that it never gets to, with no tree or log on it, is
  said never to flood if it's at or above the highest level, and is otherwise called a hollow that the river
  can't get into. Which words the other tiles get is only tested.
- **Banks and dams hold.** The river stays out of a hollow until it tops the ground round it. As it falls,
  a hollow keeps its water up to that ground, or to one level more where a log lies on it.
- **A log** is always below any branch on its tile. One that a branch holds down doesn't move, and none
  drifts onto a tile whose branch the water has reached. Logs are never on each other or on a dolphin,
  even on their way.
- **Drifting** goes by turns, in the order given above. In its turn a log moves one tile the way that
  its arrow points if it can, and otherwise stays. Unless a current runs in a ring, this goes on until
  no log can move.
- **Both dolphins** always have water under them, and room below any branch. A change is refused just
  when there's no such level or one of them couldn't stay where she is, and the reason is a true one. A
  refused change alters nothing, and any other moves the river by one level and counts as one.
- **Swimming** goes a tile at a time, and changes neither the water nor the count. The calf stays where
  it is until it's found, and with its mother from then on.
- **The route to a tile** is found whenever she could swim there. If any swim goes round the waiting calf,
  it's the shortest that does. A route that doesn't go round the calf is the shortest of all.
- **A forest starts** with the dolphins and logs where its chart has them, no changes counted, and water
  just where the last flood would have left some. It's turned down only if its levels don't suit it,
  or a dolphin or a log has no room.
- **A game is won** just when both dolphins are on one tile of the main channel.
- **The preview of Raise or Lower** marks just the dolphins that the change would strand. Each log that
  would move has a trail over just the tiles that it would pass, from where it is to where it would stop. A
  log that would never leave its tile has none.
- **The animation of a change** is given only paths that end where the logs are, and never cross a dolphin.
- **A score in one of the twelve** is recorded only for a game that's won. Recording it never loses a best
  score, makes one worse, or changes another forest's. In any forest, the stars are as given above.
- **A made forest** is always within the limits, and has one of each dolphin. An edit is refused just when
  it would break that, for a true reason, and then changes nothing. Any other changes only what it names,
  except that a dolphin leaves her old tile. The game is given those same tiles.
- **The verdict** says that there's no main channel, that there's a ring, or that a dolphin would be
  stranded just when that's the first fault, and the dolphin that it names is stranded. A forest with a par
  has none of the three, and its par is at least 1. That the par is right is only tested, as are the other
  verdicts.
- **A link** reads back as just the name, advice, tiles and levels that it was written from. If it's cut
  short anywhere, it reads as no forest at all.
- **Advice** is always one line of at most 200 characters. What's typed is put on one line, and the spaces at
  its ends are dropped. It's then cleared if it's blank, refused if it's too long, and otherwise taken. A single
  line with no spaces at its ends is never altered. A copy of a made forest gets its advice, and advice has no
  part in how a game starts.
- **A made forest's best score** is the fewest changes among the saved wins of that forest, with the tiles
  and levels that it has now. That only real wins are saved there, and that saving one never loses a better
  one or another forest's, is only tested.

Where the proofs stop:

- They're about calls that return. Starting a forest, a change, finding a route, the search and a verdict
  are proved to end. Nothing says that the code never panics.
- The claims on the river and the pools use the code's own definitions of which ground lets water by, and
  how high a dam is. The one on banks and dams doesn't, and shows that those hold back at least what they
  should. That they hold back no more is only tested, by examples and against a model in which water seeps.
- The claims on edits use the code's own definitions of what each brush sets, and of a branch's room.
- The starting water is proved for a last flood of any height. That this flood reached the forest's highest
  level is only tested, and the verdict on a stranded dolphin depends on it.
- That the page gives the rules the right tile, link, forest or count of changes, and draws what it gets back,
  is only tested. So are undo and restart.

## What's only tested

- **Hints.** In every position that play can reach in the twelve forests, following the hint keeps to the
  fewest changes, and "There's no way to win from here" is said just when that's so. The answers come from
  a search of every stroke and change. The solver is compared with it in small generated forests too.
- That each par is the fewest possible, by such a search, and that following the hints wins in par.
- **A made forest's par,** and the verdicts "swimming alone wins" and "no way to win". They're compared with
  such a search in generated forests, where the hints win in par too. In the twelve and in small generated
  forests, they do so even with the tightest limit that gives a par.
- That the tile which is marked for a ring is on it, and that a link has the form given above.
- **Advice:** which characters are line breaks, that each becomes one space and the rest of the text stays,
  and that it's saved, kept, left alone by Undo and shown as plain text. The verdict is never given it.
- **My forests:** saving, two tabs, a record that can't be read, a full disk, Keep, and confirming a delete.
  If two tabs save the same forest in the same instant, the later save wins.
- That in the twelve forests no current runs in a ring, or onto the waiting calf.
- Reading the charts, including which mark is which arrow.
- That the animation will end on the game that's being played, after every event of the page tests.
- The page: its controls, messages, dialogs, saving from two tabs, and layout, in 60 sizes of window. In the
  last forest, the keyboard is told the same of every tile as the pointer is.
- **Repeated presses,** by click, tap and key, of the buttons that close a dialog or open a forest.
- **Pinches,** with two to five emulated fingers that land, move and lift in random orders.
- **A restart of the graphics,** by a script that crashes Chromium's GPU process in play, in the maker and in
  Forests, and compares every canvas before and after.
- The picture, by reading back pixels of the water, logs, dolphins, arrows, tags, guides, channel and label.

The page tests run a search on the page's own thread. That the page responds during one was checked by
hand, in Chromium. The sounds and the scenery have no tests, and nobody has listened to the sounds. Tests
see that each height has a digit on the canvas, but don't read it. A screen reader is given the messages,
the dolphins' places and each tile that's looked at, but not where a hint's ring is. Nobody has tried one.

## The code

All of it is in site/src, but for the script in test/.

| | |
|-|-|
| rules/ | The game, with no vars or views. Start with flood.stet, drift.stet and game.stet |
| puzzles/ | The forests, as charts. rules/chart.stet has the key. The last four were found by a search, and tidied by hand |
| picture/ | The drawing, and the playback of moves |
| maker/ | The maker's state and views. Start with editing.stet. Its rules are design.stet, made.stet, verdict.stet and link.stet in rules/ |
| The rest | The page's state and views. Start with play.stet. library.stet saves My forests, and repeats.stet ignores a repeated press |

The page uses Stet's look, icons, dialogs, tooltips, shortcuts, undo, records and workers. It leaves out
toasts, because a message here has to stay until the next move, and extra/zoomable, because the whole
forest always fits and its arrow keys are needed for swimming. It leaves out extra/gestures, because a drag
paints and never pans, and tabs, because My forests shares one list with the twelve that it copies from.
