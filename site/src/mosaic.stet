// The wall of arrivals. It's drawn in cells, and slides left once it's nearly full.
import ./desk/desk
import ./following
import ./rules/marks { customers }
import ./rules/wall { Cell, column, row, rows }
import ./running

// The columns before this one were laid while the city was still getting into its stride.
const first_steady_column = 16

const bare_columns = 10

// The mean is taken over this many ticks, which is a whole number of the first timetable's cycles.
const recent_ticks = 96

var columns = columns_that_fit()

// On a slow railway, a promised cell can be further ahead than the usual bare columns reach.
live last_column =
  max(column(running.now.tick) + bare_columns, column(following.delivery_due else 0))

live first_column =
  min(max(first_steady_column, @last_column + 1 - @columns), column(running.now.tick))

live shown = running.works.wall.cells.filter(cell => column(cell.tick) >= @first_column)

// A wider window gets more columns, so that the wall stays about a fifth of its height.
fn columns_that_fit() -> Int {
  (width, height) = Window.size()
  (width * 46 / max(height, 1)).clamp(36, wall.kept_columns)
}

task fit_the_window {
  loop {
    await Window.wait_for(["resize"])
    @columns = columns_that_fit()
  }
}

// A tile is known by its tick, and its place among those that share the cell.
fn move_focus(event: KeyEvent, from: (Int, Int)) {
  tiles = @shown.flat_map(cell => List.filled_by(cell.deliveries.size, at => (cell.tick, Int(at))))
  next = match event.key {
    "ArrowUp" => tiles.last_where(tile => tile < from) else tiles.first()
    "ArrowDown" => tiles.first_where(tile => tile > from) else tiles.last()
    "ArrowLeft" => tiles.last_where(tile => tile.0 <= from.0 - rows) else tiles.first()
    "ArrowRight" => tiles.first_where(tile => tile.0 >= from.0 + rows) else tiles.last()
    else => return
  }

  event.prevent_default()
  if next is some((tick, index)) { Window.focus("tile-{tick}-{index}") }
}

// The wall is one stop for Tab, and the arrow keys go on from there to its tiles.
pub view Mosaic() {
  <svg
    id="mosaic"
    viewBox="-0.1 -1.4 {F64(@columns) + 0.2} {F64(rows) + 1.5}"
    role="group"
    aria-label="The mosaic, with a tile for each lunch delivered. The arrow keys read them."
    tabindex="0"
    on.keydown={if event.target_is_self { move_focus(event, (running.now.tick + 1, 0)) }}
  >
    <pattern id="plaster" width="1" height="1" patternUnits="userSpaceOnUse">
      <rect class="socket" x="0.05" y="0.05" width="0.9" height="0.9" rx="0.14"/>
    </pattern>
    <rect width={@columns} height={rows} fill="url(#plaster)"/>
    <g transform="translate({-@first_column} 0)">
      for cell in @shown { <Tiles cell={cell}/> }
      <Pins/>
      // A prediction only outlines its cell. The tile isn't set until the lunch arrives.
      if following.delivery_due is some(tick) {
        <rect class="reserved" x={column(tick)} y={row(tick)} width="1" height="1" rx="0.2"/>
      }
      <rect
        class="now"
        x={column(running.now.tick)}
        y={row(running.now.tick)}
        width="1"
        height="1"
        rx="0.2"
      />
    </g>
  </svg>
}

view Tiles(cell: Cell) {
  share = 0.9 / F64(cell.deliveries.size)

  <g class="cell" transform="translate({column(cell.tick)} {row(cell.tick)})">
    for index, delivery in cell.deliveries key index {
      name = customers[delivery.tin].name
      label =
        "Tick {cell.tick}: {name}’s lunch, {delivery.took} ticks from {delivery.kitchen.title}"
      <rect
        id="tile-{cell.tick}-{index}"
        class="tessera kitchen-{delivery.kitchen.name}"
        role="button"
        tabindex="-1"
        aria-label={label}
        data-tip={label}
        on.click={desk.show_tin(delivery.tin)}
        on.keydown.enter={desk.show_tin(delivery.tin)}
        on.keydown.space.prevent={desk.show_tin(delivery.tin)}
        on.keydown={move_focus(event, (cell.tick, index))}
        x="0.05"
        y={0.05 + share * F64(index)}
        width="0.9"
        height={share}
        rx="0.14"
      />
    }
    <path class="glaze" d="M.2 .52V.3q0-.1 .1-.1h.3"/>
  </g>
}

// A pin loses its label if that would run into the next pin.
view Pins() {
  for index, pin in running.pins {
    if pin.column < @first_column { continue }
    room = (running.pins.get(index + 1)?.column else Int.max_value()) - pin.column
    <g class="pin" transform="translate({pin.column} 0)">
      <path d="M0-1.2V{rows}"/>
      if room > pin.text.char_count() / 2 { <text x="0.35" y="-0.4">{pin.text}</text> }
    </g>
  }
}

pub view Figures() {
  live mean = running.works.wall.mean_trip(running.now.tick - recent_ticks)

  <div class="figures">
    <p class="figure"><b>{running.works.wall.total.with_commas()}</b>" delivered"</p>
    if @mean is some(ticks) {
      <p class="figure"><b>{ticks.to_fixed(1)}</b>" ticks to a desk, lately"</p>
    }
  </div>
}
