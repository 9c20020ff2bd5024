// What the page calls things.
import ./atlas { Line, Station }
import ./city { Change, City }
import ./railway { Railway }

pub fn station_title(tracks: Railway, station: Station) -> Text {
  match station {
    :kitchen(kitchen) => kitchen.title
    :office(office) => office.title
    :handover(handover) => tracks.bridge(handover).title
  }
}

// The label of a button that makes a change.
pub fn command(tracks: Railway, change: Change) -> Text {
  match change {
    :add_tile(line) => "Add a tile to the {line.title} loop"
    :remove_tile(line) => "Remove a tile from the {line.title} loop"
    :move_handover(handover, site) => "Move the handover to {atlas.bridge(handover, site).title}"
    :lend(station) => "Lend a carrier to {station_title(tracks, station)}"
    :recall(station) => "Call a carrier back from {station_title(tracks, station)}"
  }
}

// How things stand after a change.
pub fn outcome(after: City, change: Change) -> Text {
  match change {
    :add_tile(_) | :remove_tile(_) => {
      lengths = Line.all.map(line => "{after.railway.track(line).length}")
      "{lengths.join(" · ")} tiles"
    }
    :move_handover(handover, _) => "Handover at {after.railway.bridge(handover).title}"
    :lend(station) | :recall(station) => {
      carriers = after.crew(station).strength.with_noun("carrier", "carriers")
      "{carriers} at {station_title(after.railway, station)}"
    }
  }
}
