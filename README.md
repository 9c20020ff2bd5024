# The Lunch Tin Clockwork

A running model of Mumbai's lunch deliveries. Four railway loops mesh like gears, dabbawalas carry fifty marked tins from kitchens to desks and home again, and each delivery sets a tile in a mosaic. The map, the marks and the people are invented.

It's a page of HTML and SVG, written in Stet. Stet's pages are experimental, and this one has only been tried in Chromium.

    stet run --watch                  # serves the page, and needs Node 22.15 or later
    stet prove --thorough
    stet test --thorough --scripts    # some of these need Chromium

## Using it

- **Lay or lift a tile** with + and − in the middle of a loop. To see the idea at once, press **One more**.
- **Nudge a train** on one tile with **Nudge**, in the Timetable tab, to shave a tick off a connection or move a stripe up a row.
- **Read the wall.** Time runs down each column, twelve ticks to a column. So offices on a loop of twelve draw stripes, and on a loop of thirteen they draw diagonals. **Wind on** hurries through sixteen columns.
- **Touch a tin,** or a tile of the wall, to see that tin's journey ahead and its arrival time. With a keyboard, use the Tins tab, or Tab to the wall, move over its tiles with the arrow keys and press Enter.
- **Move a handover** by pressing a dashed ring.
- **Press a station's name** to meet its crew, hear its head carrier's advice, and lend it a carrier.
- **On a phone,** or wherever the panel is below the map, a touch brings up a card with the tin's times, or the crew and its advice. **Full panel** goes to the rest.
- **Go back** with Step back (one tick), Wind back (192) or Undo, or press an entry in the Changes tab. **Return to tick N** takes you to where you were.
- **Come back later.** The browser keeps your run until you press **Start again**. It keeps just one, so if another tab has a newer run, this one says so and offers **Keep this wall**.
- **Chimes** plays the timetable as a tune, and **How it works** lists the keys.

## Its rules

### Touching

- **One tap does one thing.** It belongs to what the finger came down on, whatever moves or appears under it before it lifts. That goes for a tin, a station, a button and a tile of the wall. If that has left the page by then, as the wall's oldest column does, the tap does nothing.

### Pausing

- **While the city is paused, the map, the clock and the Nudge buttons all show the same whole tick.** Pause settles it on the tick that its trains were shown nearest to. They move in the first part of a tick, so from three tenths of the way through, that's the next one.
- If it is the next one, it's an ordinary tick. It sets its tiles, rings its chimes and can end a Return.

### Nudging a train

- A nudge moves one loop's train on one tile, the way that it runs, with its tins aboard, and its gear turns a tooth. No tick passes, the loop keeps its length, no other train moves and no tile is set.
- **A train can't be nudged onto a tile that has a stop.** Such a nudge is refused, and doesn't wait for a clear tile. Tins get on and off only in a tick, so it would go by without calling, and no change may make a train miss a stop. The button is dimmed then, and pressing it names the stop and changes nothing. Let the train call there, and nudge it once its next tile is clear.
- If the loop has a stop on every tile, the refusal says to lay another tile first. Only the latest refusal shows, for five seconds, and it leaves the notices about saving alone.
- It works while the city is paused or playing, and neither pauses nor starts it.
- Each nudge is one change, with its entry in the list and its pin. It ends a Return, Undo takes it back and a reload keeps it. A followed tin is predicted again, and the ticks to change trains and any advice are worked out again.
- The timetable buttons set only the lengths, so the one that was chosen stays chosen. Head carriers never ask for a nudge.

### Going back

- Step back and Wind back give the city as you left it on that tick, with the changes that you made on it and no later ones. Undo, or an entry in the list, gives it just before that change.
- A press is one change, however many tiles it lays. A press that changed nothing is none.
- The earliest tick that you can reach is 456, or 6,000 before the furthest that the run has reached, if that's later. Changes from before it leave the list.
- Return is offered until you use it, make a change or pass its tick, even by a timetable's winding on. Going back again doesn't move it, and playing on never repeats an undone change.
- Each of these pauses the city, ends a Wind on and rings no chime. A followed tin is predicted afresh, and advice is worked out again.

### Keeping your run

- A reload or a later visit brings back the city, the wall, the list, how far back you can go, any Return, the speed and whether it was paused. No tin is followed, and no ticks pass while the page is closed.
- Leaving while it plays may lose five seconds of play, but never a change. Leaving while it's paused loses nothing. Neither holds for a tab that's behind.
- Start again clears the list, Return and the save, and can't be undone.
- A save that can't be read, or whose city breaks a rule, isn't used, and isn't kept either. The page starts fresh and says so. If the browser won't save, the page says so once.
- **No tab overwrites what you pressed in another,** unless it opened on that or you tell it to. A tab is behind once another has saved something that you pressed, since this one opened or last saved. Merely opening or playing puts no tab behind.
- A tab that's behind goes on working, but doesn't save. When it would have saved, it shows one notice: "Another tab has a newer wall, so this one isn't being saved."
- The notice's **Keep this wall** saves this tab's run and puts the others behind, and so does Start again. A reload opens the newer run.

**The limits of that.** Ticks that were only played aren't protected: of two tabs that aren't behind, the last to save is what opens next, even if it's at an earlier tick. A browser has no lock on its storage, so a tab that saves within a few hundredths of a second of your press in another can still replace it, until the tab that you pressed in saves again. A tab that still has the page from before this rule neither keeps it nor is protected by it, until it's reloaded.

**What a hand-edited save could get past.** A save holds one old snapshot of the city and its wall, and the ticks and presses since. Those are really taken again, so all that follows the snapshot is real. The snapshot has to keep the city's rules: fifty tins with their own marks, each on its route and in safe hands, 27 carriers with none overloaded, loops of a legal length, and no tile from the future or in the wrong colour. But nothing shows that it ever happened. So an editor could move a tin to another legal place on its route, move trains and carriers, add or remove old tiles, change times, tallies and the total within believable bounds, reword a pin, or rewrite the presses and ticks. The page would go on faithfully from there.

### Proved

These hold after any changes in any order, and after going back or reopening a save that the page wrote.

The proofs are about the city at each whole tick, as site/src/rules has it. What the page draws, and which button does what, are only tested. While it plays, the map can show a train up to a tile ahead of where these rules have it, and Nudge goes by the rules' tile.

- **No tin is lost.** There are always fifty, each with its own mark, and each somewhere on its direct route. A tin that's being carried has a carrier who is walking its way, and he finishes that walk on time. No change of yours takes a tin from its station, carrier or train.
- **No tin goes to the wrong person.** A tin that's at a desk is full, and in the office on its lid. No two lids name the same desk.
- **Every lunch arrives, and every empty gets home,** once you stop changing things. Each move takes a full tin one step nearer its desk, or an empty one step nearer its own kitchen, and no wait lasts for ever. How long that takes is only tested. Changes that never stop can hold a tin back, as when you lift and lay a tile of its loop at every tick.
- **Cooks pack in turn.** A kitchen's customers stand in line by when they were last packed for. As the train goes by, the cook looks at the first few in line, one for each of the kitchen's carriers, and packs for those whose tins are home. Nobody else is packed for.
- **Nobody is passed over for ever.** A customer whose tin is out keeps their place in line, and once you stop changing things, every customer is packed for in the end.
- **Carriers take what has waited longest** at their end of a station. While nothing is changed, one sets off from any queue within eight ticks.
- **A tin gets on or off a train only while that train is at its platform.** One that's waiting there gets on when the train comes, and none is taken past its stop.
- **No change makes a train miss a stop,** unless you move that stop. Each tile that's laid or lifted puts off its next call by two ticks at most. A handover that you move beside or behind a train has to wait for its next lap.
- **Predictions are exact.** At each tick until the tin is next home, a prediction has it just where it will be if nothing is changed. Every lunch that's still to arrive is given a time, and its tile is set on that tick and no other. The tin comes home on the promised tick too. The list of legs is only tested.
- **There's always a prediction.** Making one always ends. Neither that nor the city's tick can panic, unless the clock or a tally overflows, which would take millions of years.
- **The mosaic records only real arrivals.** It starts bare, and each tick adds one tile, in its kitchen's colour, for each lunch that was handed over in that tick, and no others. It forgets just the columns before its last 120.
- **A change does just what it says.** It's refused only if it would pass a limit, do nothing, or nudge a train onto a tile that has a stop. Otherwise it alters just that loop, train, handover or crew, and no tick undoes it. There are two side effects: a carrier comes from or goes to the spares, and lifting a tile backs the train up by one if it was on that tile or would miss its next stop. Which changes a timetable's button makes is only tested.
- **A nudge that isn't refused moves just its own train, by one tile,** and brings each of its next calls exactly a tick sooner. No tick passes, every loop keeps its length, every tin stays with its train, carrier or station, and no tile is set. No head carrier asks for one.
- **Each train advances one tile a tick,** and the carriers on duty and spare always add up to 27. That doesn't count one who's finishing a walk after being called back.
- **A head carrier's rule turns down a choice that lost lunches in its trial,** or gained nothing. It accepts just those that bring at least 1% more lunches, or bring no fewer and save at least a quarter of a tick a trip. Running the trials, picking the best and giving the rule the right counts are only tested.
- **Going back is exact.** It gives the very city, wall and pins that were there then, and a tick after that is an ordinary tick, which repeats no undone change. Step back and Wind back land at the end of the right tick, and Undo just before the last change that's in reach. Nothing goes before the earliest tick, and those three always work when there's somewhere to go. That an entry in the list leads to its own change is only tested.
- **Return gives back all that you left,** including its past. Going back again doesn't move it, and it lasts until it's used, a change is made or its tick is passed.
- **A save reads back exactly, if it's accepted.** It gives the same city, wall, pins, Return, speed and pause, and you can go back just as far. That the page's own saves are always accepted, and that it stores them and opens on them, are only tested.

A few things are proved of the page itself, by Stet's experimental model of a page. After each change, and each time that you go back or return, it predicts the followed tin's journey again and asks for a save. Going back or returning rings no chime. Nothing but a tick sets a tile. Only Keep this wall and Start again can tell a tab to save over a newer run, though noticing that there is one is only tested.

### Only tested

- Every tin is delivered and gets home within 600 ticks, after generated runs of changes, on generated railways, and with the longest loops and the fewest carriers.
- The page shows the promised times, and they come true after each kind of change. It goes on to a tin's next round once it's home, and drops the promise when you start again. After every event in a page test, the followed journey has to have its tin where it really is.
- The wall draws each arrival in its own cell and colour, in shared cells too, and no two kitchens have the same paint. The tests read classes and the style sheet, and not pixels.
- A journey's legs and waits account for each of its ticks, on generated journeys.
- The keyboard reaches every tile of the wall, and whatever has a tooltip can take the focus. On a zoomed map, each button that Tab reaches comes into view.
- The "Due at" flag covers no name, at any office or kitchen. Nor do the zoom buttons cover a station, name or track of the unzoomed map, at 22 sizes from 320×568 up.
- At 15 sizes, with and without a touch screen, the card is wholly on screen and clear of every station and track, and the map doesn't move. It says what the panel says, after each pair of eight kinds of press.
- On a phone's first screen, a finger gets the very tin or name that it's on. A tap does the same whether or not a tin comes or goes, the wall slides, or the card or a notice appears under the finger. Touches are emulated, and haven't been tried on a real phone.
- The first timetable makes stripes, and a thirteenth Island tile makes diagonals.
- No carrier is overloaded, a crew's tally counts what it took, and the times to change trains match what a tin does.
- Which loop each station is on, where it stands and how long its walk takes. The proofs take those as given.
- A trial's counts, the pick of the best choice and the figure that's quoted agree with the lunches that reach a real wall, on generated railways.
- A change, or choosing another station, drops a count that's under way. The trains and the buttons work during a count, and it changes nothing in the city.
- The wall, the pins, the list, Return and which buttons are disabled agree with a plain model, on generated presses and on long runs whose start is out of reach.
- A timetable's button lays and lifts the right tiles, as one change.
- Paused at any moment and speed, the page is just as if it had been stepped to the nearest tick. After every event in a page test, a paused map has to be on a whole tick.
- A nudged train is drawn a tile on, with its tins and its gear. A refused nudge names the right stop, and only the latest shows. On every railway, doing as it says leads to a nudge that's allowed. All four Nudge buttons fit a screen that's 320 px wide, and keep the keyboard's focus while they're dimmed.
- A save that the page wrote before it had nudges reopens as it was.
- A reopened run goes on as one that wasn't, and damaged saves are refused. When the page saves, and its three notices, are tested in a browser.
- Which tabs are behind, which say so and what's saved agree with a plain model, on drawn presses, play and reloads in three tabs.
- Memory and the save stop growing once the oldest ticks are being forgotten. They do grow with the number of changes that are still in reach.
- From 320 px up, nothing at the foot of the panel overlaps or is off the screen.
- At 360×740 the map keeps its size and the whole wall is on the first screen, with or without Return.
- The page's controls, figures, lists, labels and drawings.

No test listens to the chimes, or times the page. Timed by hand in Chromium on a full wall, going back took up to 175 ms, and reopening 0.9 s, or 1.3 s with a Return that shares none of the present's 6,000 ticks. With the processor slowed four times, both can miss their limits of a quarter of a second and two seconds.

### Checked as it runs

A save's snapshot is checked against the city's rules each time that it's read, which is how the proofs carry over to it. No other rule above rests on a check at run time. Outside the city's tick and the prediction, an index or a sum that the compiler couldn't prove safe is checked, and would panic.

## Choices that the brief left open

- A loop has 6 to 18 tiles. It keeps its size on the map, and its tiles are cut to fit.
- Pressing + and then − can leave a train a tile behind where it was. Never missing a stop matters more than their cancelling exactly.
- A nudge onto a stop's tile is refused even if no tin is waiting to get on or off there, and isn't kept for later. On the first timetable, that's 4 of the Western loop's 8 tiles, 6 of the Island's 12, 5 of the Central's 8 and 4 of the Harbour's 12, so at speed it's easier to pause first. A short loop can have a stop on every tile, as the Island does with six, and then it has to be lengthened first.
- A refusal stays for its five seconds even if a later nudge works.
- Each Nudge button is under its loop's − and +, and has no key of its own. A nudge doesn't end a Wind on, and the train and its gear take under half a second to roll on.
- A handover has three sites, which take 2, 3 or 4 ticks to cross. A station has 1 to 4 carriers, and six start out spare. A carrier who's walking when something changes finishes that walk on time.
- A carrier who's called back is spare at once. So for the few ticks that he takes to finish his walk, more than 27 can be at work.
- A cook with one carrier packs in strict rotation. With more, a customer whose tin is still out can be overtaken, since waiting for it would make a lent carrier cost lunches.
- A head carrier tries one more carrier, and at a handover each other site, on a copy of the city. A trial lets 120 ticks pass and counts the next 1,440. The best choice has the most lunches, and then the quickest average trip. He asks for it if it brings at least 1% more lunches, or else if it brings no fewer and saves at least a quarter of a tick. **His advice can still be wrong beyond that trial.**
- Trains have room for every tin.
- Lunches that arrive on the same tick share a cell. The wall keeps its last 120 columns, and shows the newest that fit. To see those that have slid off, wind back.
- Each column in which you changed something gets one pin, labelled with only the last change made in it. A label loses its words if they'd run into the next.
- The card sticks to the foot of an upright screen. Sideways it has a lane of sea to the left of the map. Room for it is always kept, so the map never jumps, but is smaller on some screens. It can cover part of the wall until you scroll or close it.
- The card shows the station that's open in the panel, or else the followed tin. Closing it leaves the tin followed, and Full panel closes it too.
- The page opens at tick 456, having really run those ticks. The wall leaves out the first sixteen columns, from before the pattern settled.
- It opens paused for someone who prefers reduced motion.
- The keys for Step back, Wind back and Undo are B, R and U. With nowhere to go they do nothing, and don't pause.
- The buttons for going back have a row of their own, with room kept for Return. Where the panel is beside the map, that takes about 35 px from the map's height.
- Pausing, going back, returning or reopening shows the start of a tick at once, and not a train between two tiles. A nudge or a change that's still being drawn finishes, even while the city is paused. A reload ends a Wind on, and plays on at the chosen speed.
- The run is saved after each press that affects it, and every three seconds of play. It isn't saved as the page opens or closes, so a paused tab never overwrites another's. A browser that crashes can lose more, since it writes to disk in its own time.
- Start again replaces the save with the fresh run, so that the speed and a pause still outlast a reload.
- A save that isn't used is overwritten by the fresh run's first. If the browser stops saving, the page keeps trying, and the last save that worked is what opens next.
- Every press that's saved puts the other tabs behind, including Play, Pause, Step and a speed. Following a tin, opening a station, Chimes and a refused nudge aren't saved, and don't. A press that the browser won't save puts them behind only once it has been saved.
- The notices about saving stay over the title until they're dismissed. Dismissing the one about a newer wall leaves the tab behind, and it comes back with the next press that isn't saved.

## The code

In site/src, rules/ is the model, with no vars or views. Start at tin.stet and city.stet. Two of its files are just proofs: countdown.stet that nothing waits for ever, and promises.stet that the promised times are the real ones. snapshot.stet, timeline.stet and run.stet go back, by keeping a snapshot every 200 steps and taking the steps after it again, and save.stet writes a run as text. running.stet and following.stet hold the page's state, and saving.stet stores it, beside a stamp that tells a tab when it's behind. The save's layout is recorded in saved/, so run `stet accept` after changing it, and mahim_save.json is a real save from before nudges, for the tests. **A change to how the city ticks would also change what old saves reopen as.** taps.stet gives each tap to what it began on. map/ draws the city, mosaic.stet the wall, and desk/ the panel and the card, which share the advice in desk/counting.stet.

The page uses Stet's look, icons, tabs, dialog, toasts, tooltips, shortcuts and extra/zoomable. It leaves out extra/data_table, since a journey and the list of changes are timelines that would mean nothing sorted or filtered. It leaves out extra/undo, which would copy the whole wall at every tick, and `storage.slot`, which would read each save of another tab. The card isn't a dialog's sheet, which would block the map, or a widgets/floating panel, which could be pushed over it.
