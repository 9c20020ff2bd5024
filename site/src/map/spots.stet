// How tins are arranged when several are in one place.
import ../rules/atlas { Landing, Line, Station }
import ../rules/city { City }
import ../rules/marks { Mark, customers }
import ../rules/route { Slot }

pub type Spot =
  | shelf(Station, number: Int)  // Each tin has its own, round its kitchen and round its office.
  | pile(Landing, is_for_train: Bool, rank: Int)
  | head(Station, slot: Slot, rank: Int, count: Int)
  | seat(Line, rank: Int, count: Int)

pub fn spots(now: City) -> List<Spot> { List.filled_by(now.tins.size, id => spot(now, id)) }

fn spot(now: City, id: Int) -> Spot {
  place = now.tins[id].place
  rank = now.tins[..id].count(tin => tin.place == place)
  count = now.tins.count(tin => tin.place == place)
  match place {
    :home(kitchen) => shelf(:kitchen(kitchen), id)
    :desk(office) => shelf(:office(office), id)
    :queued(landing) if landing.is_door() => shelf(landing.station, id)
    :queued(landing) => :pile(landing, false, rank)
    :platform(landing) => :pile(landing, true, rank)
    :carried(to, slot) => :head(to.station, slot, rank, count)
    :riding(line) => :seat(line, rank, count)
  }
}

fn shelf(station: Station, id: Int) -> Spot {
  :shelf(station, customers[..id].count(customer => has_shelf(customer.mark, station)))
}

const shelf_counts =
  atlas.stations.map(station => customers.count(customer => has_shelf(customer.mark, station)))

pub fn shelf_count(station: Station) -> Int { shelf_counts[station.index()] }

fn has_shelf(mark: Mark, station: Station) -> Bool {
  station == :kitchen(mark.kitchen) or station == :office(mark.office)
}

// Tins ride two abreast, and a train is as long as its load needs.
pub fn seat_rows(riders: Int) -> Int { max(3, riders.ceil_div(2)) }
