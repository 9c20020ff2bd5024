# The Lunch Tin Clockwork

This page is a running model of Mumbai's lunch deliveries. You change the railway while it runs, and watch what that does to the rhythm of the lunches. The map, the marks and the people are invented.

Four railway **loops** are made of tiles, and each has one train. Time passes in **ticks**, and every train moves one tile a tick. Carriers, the dabbawalas, take fifty marked **tins** from kitchens to office desks, and bring them home empty. Where two loops touch, a **handover** has carriers who take tins from one train to the other. Kitchens, offices and handovers are all **stations**.

Each lunch that arrives sets a tile in the **wall** below the map, in its kitchen's colour. Time runs down each column of the wall, twelve ticks to a column. So offices on a loop of twelve draw stripes, and on a loop of thirteen they draw diagonals.

## Starting it

The page is HTML and SVG, written in Stet. Stet's pages are experimental, and this one has only been tried in Chromium. You need Stet, and Node 22.15 or later. Run this, and open http://127.0.0.1:8080.

    stet run --watch

## A first try

1. Press **Pause** if the city is playing, then **Start again** and **Clear my wall**. The clock says "Tick 456", 281 lunches have been delivered, and the wall has level stripes.
2. Press **One more**, in the Timetable tab. The Island loop gets a thirteenth tile, and the city hurries for about five seconds to tick 648, where it slows down again.
3. Look at the wall. A **pin** marks your change, with the label "8 · 13 · 8 · 12 tiles". To its right, the stripes have become diagonals. Only Nerul's violet stripe stays level, since its lunches never leave the Harbour loop.
4. Press **Undo**. The city is paused at tick 456, and the wall has just its stripes again.

## Using it

- **Lay or lift a tile** with + and − on a loop, or choose a whole timetable.
- **Move a handover** by pressing a dashed ring.
- **Press a station's name** to hear its head carrier's advice, and to lend or call back a carrier.
- **Nudge a train** on one tile, in the Timetable tab, to shave a tick off a connection or move a stripe up a row.
- **Touch a tin,** or a tile of the wall, to see that tin's journey ahead and its arrival time. With a keyboard, use the Tins tab, or Tab to the wall and use the arrow keys and Enter.
- **Step** passes one tick, and **Wind on** hurries through 192, which is sixteen columns.
- **Go back** with Step back, Wind back, Undo or an entry in the Changes tab. **Return** takes you to where you were.
- **Chimes** plays the arrivals as a tune, and **How it works** lists the keys.

On a phone, a touch brings up a **card** with the tin's times or the crew's advice, and **Full panel** goes to the rest. The browser saves your **run**, which is the city, its wall and their past, until you press Start again.

## What is proved, and what is only tested

    stet prove --thorough
    stet test --thorough --scripts    # some of these need Chromium

### Proved

The proofs are about the city at each whole tick. They hold after any changes in any order, and after going back or reopening a save that the page wrote.

- **No tin is lost.** There are always fifty, each with its own mark and on its direct route. A tin that's being carried has a carrier walking its way, who finishes that walk on time. No change takes a tin from its station, carrier or train.
- **No tin goes to the wrong person.** A tin at a desk is full, and in the office on its lid. No two lids name the same desk.
- **Every customer is packed for, every lunch arrives and every empty gets home,** once you stop changing things. Each move takes a full tin one step nearer its desk, or an empty one nearer its kitchen. Changes that never stop can hold a tin back.
- **Cooks pack in turn.** Customers stand in line by when they were last packed for. As the train goes by, the cook looks at as many as the kitchen has carriers, and packs for just those whose tins are home. The others keep their places, but can be overtaken.
- **Carriers take what has waited longest** at their end of a station. While nothing is changed, one sets off from any queue within eight ticks. Those on duty and spare always add up to 27.
- **Each train advances one tile a tick.** A tin gets on or off only at its platform, gets on when the train comes, and is never taken past its stop.
- **No change makes a train miss a stop,** unless you move that stop. Each tile that's laid or lifted puts off its next call by two ticks at most.
- **A change does just what it says,** and no tick undoes it. It's refused only if it would pass a limit, do nothing or nudge a train onto a stop. Its only side effects are that a carrier comes from or goes to the spares, and that lifting a tile backs the train up by one if it was on that tile or would miss its next stop.
- **A nudge moves just its own train, by one tile,** and brings each of its next calls exactly a tick sooner. No tick passes, and no head carrier asks for one.
- **Predictions are exact until you change something,** and there always is one. It has the tin's place at each tick until it's home. The lunch's tile is set on the promised tick and no other, and the tin comes home when promised.
- **The wall records only real arrivals.** It starts bare, and each tick adds just one tile, in the right colour, for each lunch that was handed over. It forgets just the columns before its last 120.
- **A head carrier's rule accepts just those choices** that bring at least 1% more lunches in his trial, or bring no fewer and save at least a quarter of a tick a trip.
- **Going back is exact.** Step back, Wind back and Undo land where the [rules below](#going-back) say, on the very city, wall and pins that were there, and always work when there's somewhere to go. Playing on repeats no undone change. Return lasts as those rules say, and gives back all that you left, including its past.
- **A save reads back exactly, if it's accepted.** It gives the same city, wall, pins, past, Return, speed and pause.
- **Neither a tick nor a prediction can panic,** unless the clock or a tally overflows, which would take millions of years.

A few things are proved of the page itself, by Stet's experimental model of a page. After each change, going back or Return, it predicts the followed tin again and asks for a save. Going back and Return ring no chime, and nothing but a tick sets a tile. Only Keep this wall and Start again can tell a tab to save over a newer run.

Whether a save's snapshot keeps the city's rules is checked each time that it's read, which is how the proofs carry over to it. No other rule above rests on a check at run time. Outside a tick and a prediction, an index or a sum that wasn't proved safe is checked, and would panic.

### Only tested

- **All that the page draws, and which button does what,** is only tested. That includes the promised times, the wall's cells and colours, pausing, taps, notices, the keyboard, and the layout at up to 22 sizes from 320×568.
- Every tin is delivered and gets home within 600 ticks, on generated railways and on the slowest.
- The first timetable makes stripes, and a thirteenth Island tile makes diagonals.
- The proofs take as given where each station stands and how long its walk takes. Tests cover those, the carriers' loads and tallies, a journey's legs and the ticks to change trains.
- A head carrier's trials, his pick of the best and the figure that he quotes agree with the lunches that reach a real wall.
- A timetable's button lays and lifts the right tiles, an entry in the list leads to its own change, and a refused nudge gives advice that works.
- The page stores its saves, accepts its own and older ones, and refuses damaged ones. Which tabs are behind, and what's saved, agree with a plain model of three tabs.
- Memory and the save stop growing once the oldest ticks are being forgotten, except with the changes that are still in reach.

Touches are emulated, and haven't been tried on a real phone. No test reads pixels, listens to the chimes or times the page. Timed by hand on a full wall, going back took up to 175 ms, and reopening up to 1.3 s. On a processor four times slower, both can miss their limits of a quarter of a second and two seconds.

## The other rules, and their limits

### The railway and its carriers

- A loop has 6 to 18 tiles, which are cut to fit its size on the map. A train has room for every tin. Pressing + and then − can leave a train a tile behind, since never missing a stop matters more.
- A handover has three sites, which take 2, 3 or 4 ticks to cross. One that you move beside or behind a train waits for its next lap.
- A station has 1 to 4 carriers, and six start out spare. One who's called back is spare at once, so more than 27 can be at work while he finishes his walk.
- A head carrier tries one more carrier, and at a handover each other site, on a copy of the city. A trial lets 120 ticks pass and counts the next 1,440. The best choice has the most lunches, and then the quickest average trip. **His advice can still be wrong beyond that trial.**
- The trains and the buttons still work while he counts. A change, going back, Return, Start again or another station makes him count afresh.

### Nudging

- A nudge moves a train the way that it runs, with its tins aboard, and turns its gear a tooth. It's a change like any other, and works whether the city is paused or playing. It doesn't pause or start the city, end a Wind on or alter which timetable is chosen.
- **A train can't be nudged onto a tile that has a stop,** even if no tin is waiting, since it would go by without calling. The button is dimmed then, and the nudge isn't kept for later.
- Pressing a dimmed Nudge names the stop. If the loop has a stop on every tile, it says to lay another tile first. Only the latest refusal shows, and it stays for five seconds even if a later nudge works. It leaves other notices alone.
- Each Nudge button is under its loop's − and +, and has no key. The train and its gear take under half a second to roll on.

### Time and pausing

- The page opens at tick 456, having really run those ticks. It opens paused for someone who prefers reduced motion.
- While the city plays, the map can show a train up to a tile ahead of the one that Nudge goes by, so it's easier to pause first.
- **While the city is paused, the map, the clock and the Nudge buttons show the same whole tick.** A change that's still being drawn finishes.
- Pause settles on the tick that the trains were nearest to, which is the next one from three tenths of the way through. That's an ordinary tick, which sets tiles, rings chimes and can end a Return.

### The wall

- The wall shows the newest columns that fit, and never the first sixteen, from before the pattern settled. To see those that have slid off, wind back.
- Each kitchen has its own colour, and lunches that arrive on the same tick share a cell.
- Each column in which you changed something has one pin, labelled with the last change made in it. A pin loses its label if that would run into the next.

### Going back

- Step back goes back one tick, and Wind back 192. They give the city as you left it on that tick, with the changes that you made on it. Undo gives it just before the last change, and an entry in the list just before that change.
- A press is one change, however many tiles it lays. A press that changed nothing is none.
- The earliest tick that you can reach is 456, or 6,000 before the furthest that the run has reached, if that's later. Changes from before it leave the list.
- Return is offered until you use it, make a change or pass its tick, even by winding on. Going back again doesn't move it.
- Going back or returning pauses the city and ends a Wind on. With nowhere to go, the keys B, R and U do nothing, and don't pause.

### Saving

- The run is saved after each press that affects it, including Play, Pause, Step and a speed, and every three seconds of play. Following a tin, opening a station, Chimes and a refused nudge aren't saved. Nothing is saved as the page opens or closes.
- So unless its tab is behind, leaving a paused page loses nothing, and leaving a playing one may lose five seconds of play but never a change. A browser that crashes can lose more.
- A reload or a later visit opens on the save, at the start of its tick, and no ticks pass meanwhile. No tin is followed then, and a Wind on has ended.
- Start again replaces the save with a fresh run, keeps the speed and a pause, and can't be undone.
- If a save can't be read, or its city breaks a rule, the page starts fresh and says so, and its next save overwrites that one.
- If the browser won't save, the page says so once and goes on trying. The last save that worked is what opens next.
- **No tab overwrites what you pressed in another,** unless it opened on that or you tell it to. A tab is **behind** once another has saved a press, since this one opened or last saved. Merely opening or playing puts no tab behind, and nor does a press until it has been saved.
- A tab that's behind goes on working, but saves nothing. When it would have saved, one notice says that another tab has a newer wall. Its **Keep this wall** saves this tab's run and puts the others behind, and so does Start again. A reload opens the newer run.
- Notices about saving stay over the title until they're dismissed. Dismissing the one about a newer wall leaves the tab behind, and it comes back with the next press that isn't saved.

Ticks that were only played aren't protected, so of two tabs that aren't behind, the last to save is what opens next. Browser storage has no lock, so a tab that saves within a few hundredths of a second of your press in another can replace it, until that one saves again. A tab that's still running a version of the page without these rules ignores them until it's reloaded.

A save holds one old snapshot of the city and its wall, and the ticks and presses since, which are really taken again. The snapshot has to keep the city's rules, but nothing shows that it ever happened. So someone who edits a save can move tins, trains and carriers to other legal places, alter old tiles, pins, times and tallies within believable bounds, or rewrite the presses and ticks.

### Taps and the screen

- **One tap does one thing.** It belongs to what the finger came down on, whatever moves or appears under it before it lifts. If that has left the page by then, as the wall's oldest column does, the tap does nothing.
- A followed tin goes on to its next round once it's home. Start again stops following it.
- Wherever the panel is below the map, the card shows the open station, or else the followed tin. Full panel closes it, and closing it leaves the tin followed.
- The card sticks to the foot of an upright screen, and has a lane left of the map on a sideways one. It covers no station or track, but can cover part of the wall. Room is always kept for it and for Return, so the map never jumps.
- At 360×740, the map and the whole wall are on the first screen. From 320 px up, the Nudge buttons and the foot of the panel fit.
- The "Due at" flag covers no name, and the zoom buttons cover no station, name or track of the unzoomed map.
- The keyboard reaches every tile of the wall and all that has a tooltip. A dimmed Nudge keeps the focus, and a zoomed map pans to the button that has it.

## The code

Everything is in site/src.

| Where | What it holds |
|-|-|
| rules/ | This is the model, with no vars or views. Start at tin.stet and city.stet. countdown.stet and promises.stet are just proofs. |
| rules/run.stet, timeline.stet, snapshot.stet | These go back, by keeping a snapshot every 200 steps and taking the later steps again. rules/save.stet writes a run as text. |
| running.stet, following.stet | These hold the page's run and its clock, and the followed tin. |
| saving.stet | It stores the run, and knows when the tab is behind. |
| taps.stet | It says who gets a tap, and why. |
| notices.stet | It has every notice. |
| map/, mosaic.stet, desk/ | These draw the city, the wall, and the panel with its card. app.stet puts them together. |
| x.tests | It has the tests of x.stet. |
| helpers.tests, rules/samples.tests | These have all the helpers that tests share, for the page and for the model. |

The save's layout is recorded in saved/, so run `stet accept` after changing it. mahim_save.json is a real, older save for the tests, so don't write it again. **A change to how the city ticks would also change what old saves reopen as.**

The page uses Stet's look, icons, tabs, dialog, toasts, tooltips, shortcuts and extra/zoomable. It leaves out extra/data_table, since a journey and the list of changes would mean nothing sorted or filtered. It leaves out extra/undo, which would copy the whole wall at every tick, and `storage.slot`, which would read each save of another tab. The card isn't a dialog's sheet, which would block the map, or a widgets/floating panel, which could be pushed over it.
