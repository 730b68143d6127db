# Dolphin in the Flooded Forest

A puzzle in a web page. Raise and lower the river over a forest, float logs into place as dams, and
bring a pink dolphin to her calf and both back to the main channel, in as few changes as you can.
There are twelve forests. The first eight each teach something, and the last four put it together.

    stet run --watch    # serves it at http://127.0.0.1:8080
    stet test           # the page tests need Chromium
    stet release        # writes the site to site/dist

It's written in Stet, whose pages are experimental. It has been tried only in Chromium.

## Playing

Click or tap the water to swim, or use the arrow keys. **W** raises the river and **S** lowers it.
Rest the pointer on Raise or Lower to see where the logs would go. **Z** undoes a change, **R**
restarts, **H** gives a hint, **N** shows the ground's heights, and **?** lists the rest.

Par is the fewest changes that win, and earns three stars. Up to two more earns two. The browser keeps
your best scores, the open forest and the settings, but not an attempt that's under way.

## The rules

The brief gives these, and they always hold:

- Water fills only the hollows that are connected to the river at its present height.
- A pool that's cut off stays at the level of its lowest rim.
- Logs never rise through branches.
- A change that would strand either dolphin is refused.

Where the brief is silent, the page decides like this:

- Tiles join by their sides, and never by their corners. No water leaves by the forest's edge.
- Dolphins keep to the surface. A branch closes the way at its own level and above, and trees and logs
  always do. Water flows round trees.
- Being held under a branch counts as being stranded, just as being left dry does.
- In a change, the water moves first. Then the logs that are afloat in the river drift along the arrows,
  until they meet still water, a bank, a tree, a branch, another log or a dolphin. Pools have no current.
- Logs take turns to drift, a tile at a time, in the order in which they lay when the forest began: from
  north to south, and from west to east in a row. That settles which goes first where two currents merge.
- A log that's aground is a dam one level high. It floats off once the river covers its tile, so it can
  hold a pool in but never keep the river out.
- The calf waits until its mother swims onto its tile, and follows her from then on.

## What's proved

These hold for every forest that could be drawn, and every order of moves.

- **The river** covers just the tiles that lower ground joins to the main channel, all at one level. A
  rise brings water to no other tile, and takes none away.
- **A pool** is exactly as high as its lowest rim, counting dams: its water has a way out to the channel
  at its own height, and none below that. A fall takes water only from tiles that have a way out.
- **A log** is always below any branch on its tile. One that a branch holds down doesn't move, and none
  drifts onto a tile whose branch the water has reached. Logs move only downstream, a tile at a time, and
  never end up on each other or on a dolphin.
- **Both dolphins** always have water under them, and room below any branch. A change is refused just
  when there's no such level or one of them couldn't stay where she is. A refused change alters nothing,
  and any other moves the river by one level and counts as one.
- **Swimming** goes a tile at a time, and changes neither the water nor the count.
- **Recording a win** never loses a best score or makes one worse.

The claims use the code's own definitions of which tiles are neighbors, which ground lets water by, and
how high a dam is. Those are only tested, by examples and against a separate model in which water seeps.

## What's only tested

- That logs drift as far as they can, and which way each arrow points.
- Reading the charts, finding a route to a click, and noticing a win.
- That each par is the fewest possible, by a search of every stroke and change, and that following the
  hints from the start wins in par. Hints from other positions, and dead ends, have a few examples.
- The page: its controls, messages, dialogs, saving, and layout on small screens.
- The picture, by reading back pixels of the water, logs, dolphins, arrows, tags and guides.

The sounds and the scenery have no tests, and nobody has listened to the sounds. Nor do tests read the
digits that are painted on the canvas. A screen reader is given the messages and the dolphins' places,
which isn't enough to solve a forest without seeing it.

## The code

All of it is in site/src.

| | |
|-|-|
| rules/ | The game, with no vars or views. Start with flood.stet, drift.stet and game.stet |
| puzzles/ | The forests, as charts. rules/chart.stet has the key. The last four were found by a search, and tidied by hand |
| picture/ | The drawing, and the playback of moves |
| The rest | The page's state and views. Start with play.stet |

The page uses Stet's look, icons, dialogs, tooltips, shortcuts and undo. It leaves out toasts, because a
message here has to stay until the next move, and extra/zoomable, because the whole forest always fits
and its arrow keys are needed for swimming.
