# Reviews

## 2027-01-08, at 6208e1e

I read the code and its claims, and tried the built page in Chromium:

- The ticket's seven cases, which gave its figures.
- Twelve random sessions of 90 actions, mixing nudges with the other changes. All 90 predictions came true, and 114 undos, 51 Returns and 95 reloads gave back the same page.
- A run to tick 7,207 with 1,182 nudges in its save. It reopened in 0.6 s, went back to its oldest change and returned.
- Damaged and edited saves, blocked storage, two tabs, the keys, a zoomed map and a phone's screen.
- In a test that I didn't commit, every station's advice on 60 random railways, each followed for 20,000 ticks.

I found one bug. No tin was lost, and no tile or prediction was wrong.

### Bug: after Pause, Nudge goes by a different tile from the one that the train is shown on

Start each case with Pause, Start again and Clear my wall, at the Slow speed.

1. **Input:** Step to 457. Press Play, then Pause about 0.6 s later, while it's still tick 457. The Island train stands squarely at Nariman Point, and the tile ahead of it has no stop. Press Nudge the Island train.
   - **Right:** a train that's shown with a clear tile ahead moves on to it. README.md and How it works both say that the button is dimmed while the next tile has a stop.
   - **It did:** the button was dimmed, nothing moved, and it said "The Island train would miss Nariman Point. Nudge it when its next tile has no stop."
2. **Input:** at 456, press Play, then Pause about 0.6 s later. The Island train stands on the tile before Nariman Point. Press Nudge the Island train.
   - **Right:** it isn't shown being nudged onto the stop. README.md says "A train can't be nudged onto a tile that has a stop."
   - **It did:** the button was lit, and the train rolled onto Nariman Point's tile. After a reload it was back on the tile before, with the nudge still made.

The Harbour train does the same at Vashi, on the same two ticks. The page opens playing, and README.md advises pausing before a nudge, so this is the usual way to make one. After Step or a reload, the map and the button agree.

### For the owner to decide

These look deliberate, and README.md gives all but the last. I saw each happen.

1. **Should a nudge be refused at a stop?** The ticket has no such exception. On Smooth it's refused on 19 of the 40 tiles, and at tick 457 all four buttons are dimmed at once. A six-tile Island can never be nudged, and a seven-tile one on just one tile.
2. **Should a forgotten tab overwrite newer work?** Leave one tab paused at 457. In a second, lay an Island tile, run to 700 and close it. One Step in the first replaces that save. The next visit opens at 458 with no changes and no notice, and the second run can't be got back.
3. **Should a save that can't be read be kept somewhere?** With its last character cut off, the page said so and began playing. It had overwritten the save within four seconds, with nothing pressed.
4. **Should Return be so easy to lose?** Nudge at 456, run to 520 and Undo. Pressing Smooth, which is already chosen, changes nothing but winds on past 520. That ends Return, and the undone run is gone.
5. **Is advice that costs lunches later still acceptable?** At 456 make the loops 7 · 13 · 18 · 16. Juhu asks for a carrier, for "about 1% more lunches". With him the total is 3,099 against 3,132 at tick 6,456, and 9,361 against 9,774 at tick 20,456, or 4% fewer. It follows your rule, and was the only one of 289 requests to lose over 0.3%.
6. **Should refusals pile up?** Each press of a dimmed Nudge adds the same message again. On a desktop, two of them cover all four of the panel's tabs for a few seconds.
