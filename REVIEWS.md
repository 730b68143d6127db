# Reviews

## 2027-01-08, of 2945391

Three bugs, all in the page. None was found in the rules, the search or the link's form. Tiles are
(column, row), counted from 1. A chart is the north-west corner of a forest that's otherwise of height 4,
whose river starts at 1 and can rise to 2. site/src/rules/chart.stet has the key.

### Bugs, worst first

**1. A double-click on a dialog's button paints the forest behind it, and that's saved.** These were in a
window of 1280 by 800, with 150 ms between the clicks. The tile depends on the window's size.

- Input: copy The Dam, click Share, and double-click Done. The page lowered (7, 7) from 3 to 2, and "Par 7"
  became "Par 1". The saved forest was no longer the one that had just been shared.
- Input: copy Over the Bank, choose the Channel brush, play it and win in 2. Back in the maker, type the
  advice "Up twice.", and double-click Save. The page made (6, 5) main channel, and "Best 2, par 2" became
  "Par 1" with no best score.
- Keys do it too. In Forests, press Enter twice on Driftwood's Copy button. The page painted the mother's
  tile, and said "The mother would start stranded."
- Right answer: the dialog closes, and the tiles, par and score stay as they were. The player pressed a
  button and chose no tile, and "no saved forest or score is lost, except by the player's own editing".
  Z mends it if the player notices, but not after a reload.

**2. Keeping a link again after a rename can add a second forest.**

- Input: copy Over the Bank and share it. Open the link in the same browser, and Keep, which rightly adds
  nothing. Rename the forest "Mine". Open the link again, and Keep.
- Right answer: just "Mine". README.md says "Keeping it again adds nothing, even if it has been renamed."
- The page listed both "Mine" and "Copy of Over the Bank", which had none of the first one's score.

**3. The page says that water would cover a hollow that the river can't reach.**

- Input: play `0~M 1 0C 3 1`, and click (5, 1).
- Right answer: that the river can't get in, or that the tile never floods. Its lowest rim is 3, and water
  fills only the hollows that are connected to the river.
- The page said "That ground is dry. Water at level 2 would cover it." At level 2 it was still dry.

### For the owner to decide

- **A win in a link's forest is forgotten on a reload.** Win it, reload and Keep: the forest is still open, but
  it's kept with no score, and nothing warns of that. README.md says that Keep "brings along any score that has
  been won there". Should that score outlast a reload?
- **How to play is wrong about some merges.** It says that the log which began further north goes first. Raise
  the river in the forest below, and the southern log takes (2, 2) while the northern one stays. That follows
  README.md's rule, and only a made forest can show it. Should the help give the exact rule?

      4  0ov  4  4    4
      4  0o>  0  1    0C
      4  0o^  4  1    4
      4  0    0  0~M  4

- **A branch can cover the channel's label.** In play at level 1, with channel at (1, 4) to (3, 4) and ground
  of height 1 round it, a branch at 4 on (2, 5) hides much of "MAIN CHANNEL". Should the label avoid that too?
- **One unreadable score hides all of the twelve's,** as "0 of 36 stars" with no message. It took editing the
  storage by hand. An earlier ticket settled that the way these are saved stays, so this is only a reminder.

### What was tried, and held

All but the hints ran on the built site, in Chromium.

- The verdicts of 487 generated forests agreed with a separate model that searches every stroke and change.
  In a throwaway test, following the hints won in that model's par in 800 forests.
- 25 forests that were built to strain the search each had a verdict within two seconds.
- Advice with markup, 200 dolphins, line breaks, tabs, NUL, half a surrogate pair, spaces of no width and
  Hebrew was the same in play, after a reload, and by link in another browser. Enter during an input method's
  composition didn't save it. Keys that were pressed in Advice or Share didn't reach the forest.
- A link with advice, cut at each of 257 places, got its message every time, and added nothing.
- 120 random drags with random brushes caused no panic, and Ctrl+Z brought back exactly the first forest.
- A tab that had been frozen, or left and returned to by Back, kept another tab's tiles and advice. A tab on
  the version before advice didn't erase any: it said that its change couldn't be saved.
- The longest name and advice at 390 by 800, 360 by 560 and 667 by 320, and the label among arrows.

Not tried: another browser, a real phone, a screen reader, a full disk or the sounds.

## 2027-01-09, of 437ea86

Two more bugs, both of which leave the player unable to see the forest. Neither loses anything that's saved.
This review looked where the one above didn't: a browser that fails under the page, touch, drags that are
interrupted, deleting, many forests and odd windows. The code hasn't changed, so that one's bugs still stand.

### Bugs, worst first

**1. In a small window that's wider than it's tall, the forest shrinks to nothing.**

- Input: open the page in a window of 390 by 380, about half of a phone's split screen.
- Right answer: a forest that can be seen and tapped, if need be by scrolling. README.md says that "the whole
  forest always fits". At 390 by 400 it has the window's whole width.
- The page gave the forest 8 pixels between the two panels, and the maker's forest none. The message lay
  across the How to play button. At 412 by 400 the forest had 30 pixels. It had none at 360 by 340, or at
  320 by 256, which is the size of a window of 1280 by 1024 that's zoomed to 400%.

**2. After the browser's graphics restart, the ground and the water stay blank.**

- Input: open Over the Bank in a Chromium whose canvases are accelerated, and restart its GPU process, as a
  driver's reset would. This review used `--use-gl=angle --use-angle=swiftshader --enable-unsafe-swiftshader
  --ignore-gpu-blocklist --enable-gpu-rasterization --enable-accelerated-2d-canvas`, and the DevTools command
  `Browser.crashGpuProcess`. All four canvases got `contextlost`, and then `contextrestored`.
- Right answer: the same picture as before, since the browser has given the canvases back.
- The page showed the dolphins, four trees and the channel on black, with no banks, no pool and no message.
  It still did after 13 seconds and two strokes. Raising the river, which costs a change, brought back the
  ground and the water, but not the northern row's trees, the undergrowth or the backdrop.

### For the owner to decide

- **Just looking at another forest in the maker ends Undo.** Win a copy of Over the Bank in 2, and lower (6, 5)
  to 1. Click Edit on another forest, change nothing, go back and press Z: it's still "Par 1", with no best
  score. After Play on the other forest, Z brings back "Best 2, par 2". README.md says that Undo lasts "until
  another forest is edited". Should opening one count?
- **A pinch in the maker paints.** At 390 by 800, in a copy of The Dam, spreading two fingers from (6, 5) and
  (7, 5) painted under both, and "Par 7" became "The calf would start stranded." One Undo brought back "Par 7",
  so that it looked mended, but the tiles still differed. A pinch takes two. Should a second finger cancel
  the stroke?
- **A high branch can cover a dolphin.** In play at level 1, with no cliffs, a branch at 4 on the tile south of
  the calf is drawn across it, with its tag on the calf's middle. It looks as if it were on the calf's own tile.
  The same goes for the mother and for a log. Should the promise about trees and high ground cover branches?
- **The letter keys do nothing in a Russian layout.** With key events as that layout sends them, W didn't raise
  the river and Z didn't undo, though Ctrl+Z did. Should they go by the key's place there?

### What was tried, and held

All of it ran on the built site, in Chromium.

- With no room left for forests or for scores, or with storage blocked, the page went on and said that it
  couldn't save. A reload with an unsaved forest asked first. Once there was room, the next edit saved all the
  earlier ones too, though waiting six seconds didn't.
- A reload straight after a drag, and closing the tab during one, lost no tile.
- A drag that ended outside the forest, or was interrupted by F, ?, P, Z or the right button, painted nothing
  afterward. Z took back 261 edits in a row.
- A double-click or a double tap on Delete didn't confirm it, even where the two buttons were in the same place.
  The right forest went when another tab deleted an earlier one during the question.
- With the worker's script missing, a verdict and a hint still came. A link still opened with `~` sent as `%7E`.
- A list of 100 kept forests opened with all its verdicts in 1.5 seconds.
- 2,904 random clicks, keys and links, in two tabs that shared their storage, caused no panic.

Not tried: another browser, a real phone or graphics card, a screen reader or the sounds. Touch was emulated.
As the issue asked, what README.md calls proved wasn't checked again.
