import ./atlas

// Some columns of the wall, with each tile as its kitchen's initial, and a shared cell as "*".
fn picture(clockwork: Clockwork, from: Int, columns: Int) -> Text {
  var lines = List.filled(wall.rows, List.filled(columns, u8('.')))
  for cell in clockwork.wall.cells {
    x = wall.column(cell.tick) - from
    letter = if cell.deliveries is [only] { only.kitchen.title[0] } else { '*' }
    if 0 <= x < columns { lines[wall.row(cell.tick)][x] = letter }
  }

  lines.map(line => line.utf8_lossy()).join("\n")
}

fn settled() -> Clockwork {
  var clockwork = Clockwork()
  clockwork.run(240)
  clockwork
}

test "the first timetable makes stripes" {
  var clockwork = settled()
  clockwork.run(600)
  stripes = """
    ........
    JJJJJJJJ
    J.J.J.J.
    TTTTTTTT
    VTVTVTVT
    BBBBBBBB
    BVBVBVBV
    MMMMMMMM
    .M.M.M.M
    ........
    NNNNNNNN
    ........
    """
  for from in 16..60 by 2 { expect picture(clockwork, from, 8) == stripes }
}

test "one more tile on the Island loop makes every stripe there slip a row in each column" {
  var clockwork = settled()
  clockwork.apply(:add_tile(:island))
  clockwork.run(400)
  for kitchen in [atlas.Kitchen.juhu, :thane, :borivali, :mulund] {
    cells = clockwork.wall.cells.filter(cell => cell.deliveries.any(it => it.kitchen == kitchen))
    ticks = cells.map(cell => cell.tick).filter(tick => tick > 260)
    expect ticks.any(
      first => List.filled_by(24, lap => first + 13 * lap).all(tick => ticks.has(tick))
    )
  }
}

test "the first lunch takes as long as worked out by hand" {
  // The Harbour train starts on tile 10, so it passes Nerul's tile 3 at ticks 5 and 17. The lunch
  // is packed at 5, boards at 17, comes off at Belapur at 19, is picked up at 20 and arrives at 22.
  var clockwork = Clockwork()
  clockwork.run(21)
  expect clockwork.wall.total == 0 and clockwork.wall.mean_trip(0) is none
  expect clockwork.advance() == [Delivery { tin: 46, kitchen: :nerul, took: 17 }]
  expect clockwork.wall.mean_trip(21) == 17.0 and clockwork.wall.mean_trip(22) is none
}

test "the wall forgets its oldest columns, but not its count" {
  var clockwork = Clockwork()
  clockwork.run(12 * 200)
  expect wall.column(clockwork.wall.cells[0].tick) == 81
  expect clockwork.wall.cells.size == 119 * 8 and clockwork.wall.total > 195 * 8
}
