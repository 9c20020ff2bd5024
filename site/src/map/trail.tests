import test_tabs { BoundingBox, BrowserTab, css, open_tab }
import ../helpers { follow_ekta, open_paused, step_by }
import ../rules/atlas { Station }
import ../rules/city { City }
import ../rules/samples { run_on }

with test_tabs

fn trail(tab: BrowserTab) -> Text { tab.attribute(css(".trail .thread"), "d") else "" }

test "a followed tin's trail runs to the desk, and then back to the kitchen" {
  tab = follow_ekta()
  expect tab.texts(css(".flag")) == ["Due at tick 478"]
  expect trail(tab).ends_with("L{layout.centre(:harbour).toward(155.0, 194.0).svg()}")
  expect tab.count(css(".reserved[x='39'][y='10']")) == 1
  step_by(tab, 22)
  expect tab.texts(css(".flag")) == ["Due at tick 500"]
  expect trail(tab).ends_with("L{layout.centre(:harbour).toward(90.0, 194.0).svg()}")
  expect tab.count(css(".reserved")) == 0
}

test "a followed tin's trail goes round each loop the way that its train runs" {
  tab = open_tab("/")
  tab.click("Tins")
  tab.click("Follow Kabir’s tin, BE 1")
  step_by(tab, 1)

  // Its way home is clockwise from 119° to 328°, and then anticlockwise from 148° to 262°.
  expect trail(tab).contains("A122 122 0 0 1 {layout.beside(:island, 223.5, 0.0).svg()}")
  expect trail(tab).contains("A92 92 0 0 0 {layout.beside(:western, 25.0, 0.0).svg()}")
}

test "carriers call out what they read" {
  tab = follow_ekta()
  expect tab.texts(css(".call")) == ["Ekta’s tin"]
  step_by(tab, 8)
  expect tab.texts(css(".call")) == ["“BP 3, Harbour train!”"]
  step_by(tab, 12)
  expect tab.texts(css(".call")) == ["“Belapur, desk 3!”"]
}

test "the Due at flag at Film City leaves its name clear" {
  set_time_limit(120s)
  tab = open_paused()
  for control in ["Tins", "Follow Umesh’s tin, FC 3"] { tab.click(control) }
  name = tab.bounding_box("Meet the crew at Film City")
  expect not tab.bounding_box(css(".flag rect")).overlaps(name)
}

// A tin whose flag stands at this kitchen or office.
fn bound_for(station: Station, city: City) -> Int? {
  city.tins.find_where(
    tin => tin.place is not :home(_) | :desk(_) and tin.trip.goal().station == station
  )
}

test "the Due at flag covers no name at any office or kitchen, even when ticks have seven digits" {
  set_time_limit(300s)
  tab = open_paused()
  tab.click("Tins")
  names = tab.bounding_boxes(css(".nameplate, .hub .name"))
  opening = run_on(City(), 456)
  var covering = List<Station>()
  for station in atlas.stations {
    if station is :handover(_) { continue }
    customer = customers[bound_for(station, opening) else panic("no tin is on its way there")]
    tab.click("Follow {customer.name}’s tin, {customer.mark.code()}")

    // Four more digits make it under a quarter wider.
    flag = tab.bounding_box(css(".flag rect"))
    widest = BoundingBox { ..flag, x: flag.x - flag.width / 8.0, width: flag.width * 1.25 }
    if names.any(name => name.overlaps(widest)) { covering.push(station) }
    tab.click("Stop following")
  }

  expect covering == []
}
