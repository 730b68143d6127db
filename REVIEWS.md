# Reviews

## 2027-01-08, of 2945391

Three bugs, all in the page. None was found in the rules, the search or the link's form. Tiles are
(column, row), counted from 1. A chart is the north-west corner of a forest that's otherwise of height 4,
whose river starts at 1 and can rise to 2. site/src/rules/chart.stet has the key.

### Bugs, worst first

**1. A double-click on a dialog's button paints the forest behind it, and that's saved.** These were in a
window of 1280 by 800, with 150 ms between the clicks. The tile depends on the window's size.

- Input: copy The Dam, click Share, and double-click Done. The page lowered (7, 7) from 3 to 2, and "Par 7"
  became "Par 1". The saved forest was no longer the one that had just been shared.
- Input: copy Over the Bank, choose the Channel brush, play it and win in 2. Back in the maker, type the
  advice "Up twice.", and double-click Save. The page made (6, 5) main channel, and "Best 2, par 2" became
  "Par 1" with no best score.
- Keys do it too. In Forests, press Enter twice on Driftwood's Copy button. The page painted the mother's
  tile, and said "The mother would start stranded."
- Right answer: the dialog closes, and the tiles, par and score stay as they were. The player pressed a
  button and chose no tile, and "no saved forest or score is lost, except by the player's own editing".
  Z mends it if the player notices, but not after a reload.

**2. Keeping a link again after a rename can add a second forest.**

- Input: copy Over the Bank and share it. Open the link in the same browser, and Keep, which rightly adds
  nothing. Rename the forest "Mine". Open the link again, and Keep.
- Right answer: just "Mine". README.md says "Keeping it again adds nothing, even if it has been renamed."
- The page listed both "Mine" and "Copy of Over the Bank", which had none of the first one's score.

**3. The page says that water would cover a hollow that the river can't reach.**

- Input: play `0~M 1 0C 3 1`, and click (5, 1).
- Right answer: that the river can't get in, or that the tile never floods. Its lowest rim is 3, and water
  fills only the hollows that are connected to the river.
- The page said "That ground is dry. Water at level 2 would cover it." At level 2 it was still dry.

### For the owner to decide

- **A win in a link's forest is forgotten on a reload.** Win it, reload and Keep: the forest is still open, but
  it's kept with no score, and nothing warns of that. README.md says that Keep "brings along any score that has
  been won there". Should that score outlast a reload?
- **How to play is wrong about some merges.** It says that the log which began further north goes first. Raise
  the river in the forest below, and the southern log takes (2, 2) while the northern one stays. That follows
  README.md's rule, and only a made forest can show it. Should the help give the exact rule?

      4  0ov  4  4    4
      4  0o>  0  1    0C
      4  0o^  4  1    4
      4  0    0  0~M  4

- **A branch can cover the channel's label.** In play at level 1, with channel at (1, 4) to (3, 4) and ground
  of height 1 round it, a branch at 4 on (2, 5) hides much of "MAIN CHANNEL". Should the label avoid that too?
- **One unreadable score hides all of the twelve's,** as "0 of 36 stars" with no message. It took editing the
  storage by hand. An earlier ticket settled that the way these are saved stays, so this is only a reminder.

### What was tried, and held

All but the hints ran on the built site, in Chromium.

- The verdicts of 487 generated forests agreed with a separate model that searches every stroke and change.
  In a throwaway test, following the hints won in that model's par in 800 forests.
- 25 forests that were built to strain the search each had a verdict within two seconds.
- Advice with markup, 200 dolphins, line breaks, tabs, NUL, half a surrogate pair, spaces of no width and
  Hebrew was the same in play, after a reload, and by link in another browser. Enter during an input method's
  composition didn't save it. Keys that were pressed in Advice or Share didn't reach the forest.
- A link with advice, cut at each of 257 places, got its message every time, and added nothing.
- 120 random drags with random brushes caused no panic, and Ctrl+Z brought back exactly the first forest.
- A tab that had been frozen, or left and returned to by Back, kept another tab's tiles and advice. A tab on
  the version before advice didn't erase any: it said that its change couldn't be saved.
- The longest name and advice at 390 by 800, 360 by 560 and 667 by 320, and the label among arrows.

Not tried: another browser, a real phone, a screen reader, a full disk or the sounds.
