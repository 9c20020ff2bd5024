# Reviews

## 2027-01-08, at 6208e1e

I read the code and its claims, and tried the built page in Chromium:

- The ticket's seven cases, which gave its figures.
- Twelve random sessions of 90 actions, mixing nudges with the other changes. All 90 predictions came true, and 114 undos, 51 Returns and 95 reloads gave back the same page.
- A run to tick 7,207 with 1,182 nudges in its save. It reopened in 0.6 s, went back to its oldest change and returned.
- Damaged and edited saves, blocked storage, two tabs, the keys, a zoomed map and a phone's screen.
- In a test that I didn't commit, every station's advice on 60 random railways, each followed for 20,000 ticks.

I found one bug. No tin was lost, and no tile or prediction was wrong.

### Bug: after Pause, Nudge goes by a different tile from the one that the train is shown on

Start each case with Pause, Start again and Clear my wall, at the Slow speed.

1. **Input:** Step to 457. Press Play, then Pause about 0.6 s later, while it's still tick 457. The Island train stands squarely at Nariman Point, and the tile ahead of it has no stop. Press Nudge the Island train.
   - **Right:** a train that's shown with a clear tile ahead moves on to it. README.md and How it works both say that the button is dimmed while the next tile has a stop.
   - **It did:** the button was dimmed, nothing moved, and it said "The Island train would miss Nariman Point. Nudge it when its next tile has no stop."
2. **Input:** at 456, press Play, then Pause about 0.6 s later. The Island train stands on the tile before Nariman Point. Press Nudge the Island train.
   - **Right:** it isn't shown being nudged onto the stop. README.md says "A train can't be nudged onto a tile that has a stop."
   - **It did:** the button was lit, and the train rolled onto Nariman Point's tile. After a reload it was back on the tile before, with the nudge still made.

The Harbour train does the same at Vashi, on the same two ticks. The page opens playing, and README.md advises pausing before a nudge, so this is the usual way to make one. After Step or a reload, the map and the button agree.

### For the owner to decide

These look deliberate, and README.md gives all but the last. I saw each happen.

1. **Should a nudge be refused at a stop?** The ticket has no such exception. On Smooth it's refused on 19 of the 40 tiles, and at tick 457 all four buttons are dimmed at once. A six-tile Island can never be nudged, and a seven-tile one on just one tile.
2. **Should a forgotten tab overwrite newer work?** Leave one tab paused at 457. In a second, lay an Island tile, run to 700 and close it. One Step in the first replaces that save. The next visit opens at 458 with no changes and no notice, and the second run can't be got back.
3. **Should a save that can't be read be kept somewhere?** With its last character cut off, the page said so and began playing. It had overwritten the save within four seconds, with nothing pressed.
4. **Should Return be so easy to lose?** Nudge at 456, run to 520 and Undo. Pressing Smooth, which is already chosen, changes nothing but winds on past 520. That ends Return, and the undone run is gone.
5. **Is advice that costs lunches later still acceptable?** At 456 make the loops 7 · 13 · 18 · 16. Juhu asks for a carrier, for "about 1% more lunches". With him the total is 3,099 against 3,132 at tick 6,456, and 9,361 against 9,774 at tick 20,456, or 4% fewer. It follows your rule, and was the only one of 289 requests to lose over 0.3%.
6. **Should refusals pile up?** Each press of a dimmed Nudge adds the same message again. On a desktop, two of them cover all four of the panel's tabs for a few seconds.

## 2027-01-08, at 4e6f02c

The code is the same as in the review above, so its bug and questions still stand. I looked mostly at touch, zoom and the panel, in Chromium. Touches were emulated, and I had no real phone.

- About 2,100 taps and clicks on tins: paused and playing, zoomed, upright and sideways, and beside the dashed rings and + and −. None changed the railway.
- Double presses, held keys, keys inside both dialogs, dark mode, and windows from 320×568 to 1920×1080.
- A list of 100 changes, which scrolled to its end at four sizes. Tab reached every entry on a desktop.
- Chimes, which rang once for each of 127 lunches and not on going back.
- Six minutes at Express, to tick 15,425, following a tin. Memory stayed near 8 MB, and the save levelled off at 120 KB.
- In code that I didn't commit, 40,509 changes of train on 100 random railways. Each that had a free carrier took just the ticks that the Timetable tab's sum gives. Advice that was taken and asked for again never went in a circle, in 39 cases.

I found three bugs, none of which loses a tin, a tile or a save. Start each case with Pause, Start again and Clear my wall, on a touch screen.

### Bug 1: on a sideways phone, the tap that opens a tin's card also presses the card's buttons

1. **Input:** at 740×360, press Zoom in once. Drag the map left until Kabir's tin (BE 1, at Ballard Estate) is about 195 px from the screen's left and 245 px from its top. Tap it once.
   - **Right:** his card comes up, and the page stays still. README.md says that a touch brings up a card, and the owner's ticket (ea8ff8e) says "Don't scroll on a touch."
   - **It did:** Full panel was pressed. The card went, and the page scrolled 733 px, leaving the map off the screen. It did the same at 932×430. A mouse click in that place works.
2. **Input:** at 740×360, press Zoom in once, and Step to 459. Tap Nikhil's tin (BE 4), about 195 px from the left and 135 px from the top.
   - **Right:** his card comes up.
   - **It did:** Close the card was pressed, so there was no card to read.

### Bug 2: on a phone, a tap on a moving tin can open a station in its place

- **Input:** at 360×740, Step to 499 and press Play, at Slow. About 0.55 s later, as Dinesh's tin (BP 2) starts to leave its shelf at Nerul, tap it for a tenth of a second. The finger comes down on the tin.
- **Right:** the card gives Dinesh's times. SPEC.md says "Touch a tin to see its journey ahead and its arrival time."
- **It did:** a tin's trail was drawn, but the card showed "Kiran's crew at Nerul", with no times, in three tries of three. Aditi's tin (PO 5) does the same at Vashi, late in tick 592. It's rare otherwise: 4 of 650 taps on random tins while the city played.

### Bug 3: at 320 px, "Chimes" is printed over "How it works"

- **Input:** at 320×568, scroll to the foot of the panel.
- **Right:** both can be read, as they can at 340 px.
- **It did:** they overlap by 8 px, so that the "s" and the "H" are on top of each other.

### For the owner to decide

1. **Should closing a second tab lose its run, with nothing pressed?** This is a worse case of question 2 above. Open the page and leave it playing, as it opens. In a second tab, pause, lay an Island tile and run to 696. Close that tab. The first came to the front and overwrote the save within 0.3 s. The next visit opened at tick 457, with no change to undo and no notice. It follows "The last to save is what opens next", but README.md also says "Leaving while it's paused loses nothing."
