# The Lunch Tin Clockwork

A running model of Mumbai's lunch deliveries. Four railway loops mesh like gears, dabbawalas carry fifty marked tins from kitchens to desks and home again, and each delivery sets a tile in a mosaic. The map, the marks and the people are invented.

It's a page of HTML and SVG, written in Stet. Stet's pages are experimental, and this one has only been tried in Chromium.

    stet run --watch                  # serves the page, and needs Node 22.15 or later
    stet prove --thorough
    stet test --thorough --scripts    # some of these need Chromium

## Using it

- **Lay or lift a tile** with + and − in the middle of a loop. To see the idea at once, press **One more**.
- **Read the wall.** Time runs down each column, twelve ticks to a column. So offices on a loop of twelve draw stripes, and on a loop of thirteen they draw diagonals. **Wind on** hurries through sixteen columns.
- **Touch a tin,** or a tile of the wall, to see that tin's journey ahead and its arrival time. The Tins tab lists them all, for the keyboard.
- **Move a handover** by pressing a dashed ring.
- **Press a station's name** to meet its crew, hear its head carrier's advice, and lend it a carrier.
- **Chimes** plays the timetable as a tune, and **How it works** lists the keys.

## Its rules

These are proved, for any changes in any order. The proofs are about calls that return, and about the model in site/src/rules. They don't cover what the page draws.

- **No tin is lost.** There are always fifty, each with its own mark, and each somewhere on its direct route. A tin that's being carried has a carrier who is walking its way. No change of yours moves a tin.
- **No tin goes to the wrong person.** A tin that's at a desk is full, and in the office on its lid. No two lids name the same desk.
- **Empties travel home.** Each move takes a full tin one step nearer its desk, or an empty one step nearer its own kitchen, and it only turns round once it's there. Once you stop changing things, every tin that's out does get home, and every customer is packed for.
- **Predictions are exact.** At each tick until the tin is next home, a prediction has it just where it will be if nothing is changed. Its tile is set on the promised tick and no other, and it comes home on the promised tick. The page predicts again after every change. The list of legs is only tested.
- **The mosaic records only real arrivals.** Each tick adds one tile, in its kitchen's colour, for each lunch that was handed over in that tick, and no others. Which old columns it forgets is only tested.
- **A tin gets on or off a train only while that train is at its platform.** It never misses a train that's there, and is never taken past its stop.
- **Cooks pack in turn.** A kitchen's customers stand in line by when they were last packed for. As the train goes by, a cook with N carriers packs for those of the first N whose tins are home, and for nobody else.
- **Carriers take what has waited longest,** and one sets off from any queue within eight ticks.
- **A change does just what it says.** It's refused only if it would pass a limit or do nothing. Otherwise it alters that one loop, handover or crew and nothing else, except that a carrier comes from or goes to the spares, and a train backs up a tile if its own is lifted. No tick undoes it.
- **Each train advances one tile a tick,** and the carriers on duty and spare always add up to 27.

These are only tested.

- Every tin is delivered and gets home within 600 ticks, after generated runs of changes, and with the longest loops and the fewest carriers.
- The first timetable makes stripes, and a thirteenth Island tile makes diagonals.
- No carrier is overloaded, and the times to change trains match what a tin does.
- On four railways, a head carrier's advice is borne out by a longer run. It's an estimate from a trial, and says "about".
- The page's controls, figures, lists and drawings.

No test listens to the chimes.

## Choices that the brief left open

- A loop has 6 to 18 tiles. It keeps its size on the map, and its tiles are cut to fit.
- A handover has three sites, which take 2, 3 or 4 ticks to cross. A station has 1 to 4 carriers, and six start out spare. A carrier who's walking when something changes finishes that walk on time.
- A cook with one carrier packs in strict rotation. With more, a customer whose tin is still out can be overtaken, since waiting for it would make a lent carrier cost lunches.
- Trains have room for every tin.
- Lunches that arrive on the same tick share a cell. The wall keeps its last 120 columns.
- Each column in which you changed something gets one pin, labelled with only the last change made in it. A label loses its words if they'd run into the next.
- The page opens at tick 456, having really run those ticks. The wall leaves out the first sixteen columns, from before the pattern settled.
- It opens paused for someone who prefers reduced motion. Nothing is saved.

## The code

In site/src, rules/ is the model, with no vars or views. Start at tin.stet and city.stet. running.stet and following.stet hold the page's state. map/ draws the city, mosaic.stet the wall, and desk/ the side panel.

The page uses Stet's look, icons, tabs, dialog, tooltips, shortcuts and extra/zoomable. It leaves out toasts, since each change shows at once on the map, and extra/data_table, since a journey is a timeline that would mean nothing sorted or filtered.
