// What the page calls things.
import ./atlas { Station }
import ./railway { Railway }

pub fn station_title(tracks: Railway, station: Station) -> Text {
  match station {
    :kitchen(kitchen) => kitchen.title
    :office(office) => office.title
    :handover(handover) => tracks.bridge(handover).title
  }
}
