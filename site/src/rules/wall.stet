// The mosaic. Each tick has a cell, and time runs down each column and then on to the next.
import json { Json }
import ./atlas { Kitchen }
import ./city { City }
import ./marks { TinId, customers, tin_count }
import ./tin

// A loop whose laps keep step with a column draws stripes, and one that doesn't draws diagonals.
pub const rows = 12

// Older columns are forgotten, so that the page can run for days.
pub const kept_columns = 120

// `took` is the ticks from the kitchen to the desk.
pub data Delivery { tin: TinId, kitchen: Kitchen, took: Int }

// Lunches that arrive on the same tick share its cell.
pub data Cell { key tick: Int, deliveries: List<Delivery> }

pub type Wall { pub readonly cells: List<Cell>, pub readonly total: Int }

pub Wall is Json

pub fn Wall.new() -> Wall { Wall { cells: [], total: 0 } }

pub fn column(tick: Int) -> Int { tick / rows }

pub fn row(tick: Int) -> Int { tick % rows }

// Whether a carrier handed this tin over, full, at its own customer's office.
pub spec fn has_arrived(before: City, after: City, id: TinId) -> Bool {
  before.tins[id].place is :carried(_, _)
    and after.tins[id].place == :desk(customers[id].mark.office)
    and after.tins[id].trip.is_full
}

// The list has each lunch that arrived, just once and in its kitchen's colour, and nothing else.
pub spec fn are_arrivals(deliveries: [Delivery], before: City, after: City) -> Bool {
  are_real = every delivery in deliveries {
    has_arrived(before, after, delivery.tin)
      and delivery.kitchen == customers[delivery.tin].mark.kitchen
      and delivery.took == after.tick - after.tins[delivery.tin].packed
  }

  are_all_there = every id in 0..tin_count {
    not has_arrived(before, after, id) or any delivery in deliveries { delivery.tin == id }
  }

  are_distinct = every at in 1..deliveries.size { deliveries[at - 1].tin < deliveries[at].tin }
  are_real and are_all_there and are_distinct
}

pub fn arrivals(before: City, after: City) -> List<Delivery> {
  proved require every id in 0..tin_count { tin.is_progress(before.tins[id], after.tins[id]) }
  claim are_arrivals(result, before, after)

  var deliveries = List<Delivery>()
  for id in 0..tin_count {
    arrived = after.tins[id]
    if arrived.place is :desk(_) and before.tins[id].place is not :desk(_) {
      kitchen = arrived.trip.mark.kitchen
      deliveries.push(Delivery { tin: id, kitchen, took: after.tick - arrived.packed })
    }
  }

  deliveries
}

pub fn is_kept(cell: Cell, now: Int) -> Bool {
  // The wall keeps the column that's being laid, and the 119 before it.
  claim if 0 <= cell.tick <= now { result == (cell.tick >= now - now % 12 - 119 * 12) }

  column(now) - column(cell.tick) < kept_columns
}

pub fn Wall.set_tiles(edit self, now: Int, take deliveries: List<Delivery>) {
  @cells.retain(cell => is_kept(cell, now))
  @total += deliveries.size
  if not deliveries.is_empty() { @cells.push(Cell { tick: now, deliveries }) }
}

pub fn Wall.has_tile(self, tick: Int, id: TinId) -> Bool {
  @cells.any(cell => cell.tick == tick and cell.deliveries.any(delivery => delivery.tin == id))
}

// The mean ticks from kitchen to desk, of the lunches that have arrived after a tick.
pub fn Wall.mean_trip(self, after: Int) -> F64? {
  recent = @cells.filter(cell => cell.tick > after).flat_map(cell => cell.deliveries)
  if recent.is_empty() { return none }
  F64(recent.sum(delivery => delivery.took)) / F64(recent.size)
}
