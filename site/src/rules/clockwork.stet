// A city and its wall. The only way to set a tile is to let the city run.
import json { Json }
import ./city { Change, City }
import ./wall { Cell, Delivery, Wall }
import ./marks { TinId }

pub type Clockwork { pub readonly city: City, pub readonly wall: Wall }
  // No tile is ever set ahead of time.
  claim every cell in @wall.cells { 0 < cell.tick <= @city.tick }

pub Clockwork is Json

pub fn Clockwork.new() -> Clockwork {
  claim result.wall.cells.is_empty() and result.wall.total == 0 and result.city.tick == 0

  Clockwork { city: City(), wall: Wall() }
}

// Runs one tick, and returns the lunches that arrived in it.
pub fn Clockwork.advance(edit self) -> List<Delivery> {
  claim @city == (old @city).next()

  // The mosaic records real arrivals, and only those.
  spec kept = (old @wall.cells).filter(cell => wall.is_kept(cell, old @city.tick + 1))
  claim wall.are_arrivals(result, old @city, @city)
  claim if result.is_empty() {
    @wall.cells == kept
  } else {
    @wall.cells == kept + [Cell { tick: @city.tick, deliveries: result }]
  }

  claim every id: TinId {
    @wall.has_tile(@city.tick, id) == wall.has_arrived(old @city, @city, id)
  }

  claim @wall.total == old @wall.total + result.size

  after = @city.next()
  deliveries = wall.arrivals(@city, after)
  @wall.set_tiles(after.tick, deliveries)
  @city = after
  deliveries
}

pub fn Clockwork.run(edit self, ticks: Int) {
  claim @city.tick == old @city.tick + max(ticks, 0)

  for _ in 0..ticks { _ = @advance() }
}

pub fn Clockwork.apply(edit self, change: Change) {
  claim @wall == old @wall and @city.tins == old @city.tins
  claim if old @city.allows(change) { change.is_made(old @city, @city) } else { self == old self }

  @city.apply(change)
}
