import test_tabs { css }
import ../helpers { follow_ekta, step_by, tin_point }
import ./layout

with test_tabs

test "a tin is drawn where its journey says that it is" {
  tab = follow_ekta()

  // At home, on the platform, on the train, at the desk, and carried off empty.
  for (ticks, bearing, distance, is_empty) in [
    (1, 90.0, 260.0, true),
    (11, 99.0, 151.0, false),
    (6, 138.0, 122.0, false),
    (4, 155.0, 260.0, false),
    (5, 150.0, 145.0, true),
  ] {
    step_by(tab, ticks)
    expect tin_point(tab, "BP 3").distance(layout.centre(:harbour).toward(bearing, distance)) < 20.0
    expect tab.count(css(".tin.is-empty[data-mark='BP 3']")) == (if is_empty { 1 } else { 0 })
  }
}
