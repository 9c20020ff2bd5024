// What the page calls things.
import ./atlas { Line, Station }
import ./city { Change, City }
import ./railway { Railway }
import ./tin { Tin }

pub fn station_title(tracks: Railway, station: Station) -> Text {
  match station {
    :kitchen(kitchen) => kitchen.title
    :office(office) => office.title
    :handover(handover) => tracks.bridge(handover).title
  }
}

// The loops' lengths, as in "8 · 12 · 8 · 12".
pub fn lengths(tiles: [Int]) -> Text { tiles.map(count => "{count}").join(" · ") }

// The label of a button that makes a change.
pub fn command(tracks: Railway, change: Change) -> Text {
  match change {
    :add_tile(line) => "Add a tile to the {line.title} loop"
    :remove_tile(line) => "Remove a tile from the {line.title} loop"
    :move_handover(handover, site) => "Move the handover to {atlas.bridge(handover, site).title}"
    :lend(station) => "Lend a carrier to {station_title(tracks, station)}"
    :recall(station) => "Call a carrier back from {station_title(tracks, station)}"
    :nudge(line) => "Nudge the {line.title} train"
  }
}

// Why a train can't be nudged, and what to do about it, or none if it can be.
pub fn nudge_refusal(tracks: Railway, line: Line) -> Text? {
  stop = station_title(tracks, try tracks.stop_ahead(line))
  if tracks.has_stop_on_every_tile(line) {
    "The {line.title} loop has a stop on every tile. Lay another tile first."
  } else {
    "The {line.title} train would miss {stop}. Nudge it when its next tile has no stop."
  }
}

// What a change did. `tracks` has the handovers where they stood before it.
pub fn deed(tracks: Railway, change: Change) -> Text {
  match change {
    :add_tile(line) => "Laid a tile on the {line.title} loop"
    :remove_tile(line) => "Lifted a tile from the {line.title} loop"
    :move_handover(handover, site) =>
      "Moved {tracks.bridge(handover).title}’s handover to {atlas.bridge(handover, site).title}"
    :lend(station) => "Lent {station_title(tracks, station)} a carrier"
    :recall(station) => "Called a carrier back from {station_title(tracks, station)}"
    :nudge(line) => "Nudged the {line.title} train"
  }
}

// How things stand after a change.
pub fn outcome(after: City, change: Change) -> Text {
  match change {
    :add_tile(_) | :remove_tile(_) => {
      tiles = Line.all.map(line => Int(after.railway.track(line).length))
      "{lengths(tiles)} tiles"
    }
    :move_handover(handover, _) => "Handover at {after.railway.bridge(handover).title}"
    :lend(station) | :recall(station) => {
      carriers = after.crew(station).strength.with_noun("carrier", "carriers")
      "{carriers} at {station_title(after.railway, station)}"
    }
    :nudge(line) => "{line.title} train nudged"
  }
}

pub fn whereabouts(tracks: Railway, state: Tin) -> Text {
  match state.place {
    :home(kitchen) => "At home in {kitchen.title}"
    :desk(office) => "At desk {state.trip.mark.desk}, {office.title}"
    :queued(at) => "Waiting for a carrier at {station_title(tracks, at.station)}"
    :platform(at) => "Waiting for the train at {station_title(tracks, at.station)}"
    :riding(line) => "{line.title} train to {station_title(tracks, state.trip.exit(line).station)}"
    :carried(to, _) if to.station is :handover(_) =>
      "Carried across at {station_title(tracks, to.station)}"
    :carried(to, _) => if to.is_door() { "Carried to the door" } else { "Carried to the platform" }
  }
}

// What a carrier calls out as he reads a tin's lid, or none if nobody is carrying it.
pub fn call(state: Tin) -> Text? {
  :carried(to, _) = state.place else return none
  mark = state.trip.mark
  match (state.trip.is_full, to.is_door()) {
    (true, false) => "“{mark.code()}, {to.line().title} train!”"
    (true, true) => "“{mark.office.title}, desk {mark.desk}!”"
    (false, false) => "“{mark.kitchen.title} empty, {to.line().title} train!”"
    (false, true) => "“Home to {mark.kitchen.title}!”"
  }
}
