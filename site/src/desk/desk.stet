// The panel beside the map.
import widgets/dialog
import widgets/tabs
import ../chimes
import ../following
import ../help
import ../rules/atlas { Station }
import ../rules/marks { TinId }
import ../running
import ./changes { Changes }
import ./crews { Crews }
import ./gearing { Gearing }
import ./tins { Tins }

table Topic | title: Str {
  gearing   | "Timetable"
  tins      | "Tins"
  crews     | "Crews"
  changes   | "Changes"
}

var topic = Topic.gearing
var station = Station.handover(:west)

// The card shows the open station, or else the followed tin.
pub var is_card_open = false

pub live open_station: Station? = if @topic == :crews { @station } else { none }

// What the panel is showing. It scrolls back to its top whenever this changes.
live subject = (@topic, @station, following.journey?.tin)

pub fn show_station(chosen: Station) {
  @station = chosen
  @topic = :crews
  @is_card_open = true
}

pub fn show_tin(id: TinId) {
  following.follow(id)
  @topic = :tins
  @is_card_open = true
}

pub fn close_card() { @is_card_open = false }

task close_empty_card {
  run while @open_station is none and following.journey is none

  close_card()
}

pub fn go_to_panel() {
  close_card()
  Window.focus("desk")
  Window.scroll_to("desk")
  if @open_station is none {
    @topic = :tins
    Window.scroll_into_view("legs")
  }
}

fn offer_fresh_start() {
  detail = "The track, the crews and the wall go back to how they began, and your list of changes "
    + "and your save are cleared. This can’t be undone."
  if await dialog.confirm("Start again?", detail: detail, accept: "Clear my wall") {
    running.start_again()
  }
}

pub view Desk() {
  task scroll_to_top {
    restart on @subject

    Window.scroll("desk-page", 0, 0)
  }

  <div id="desk" class="desk" tabindex="-1">
    <tabs.Tabs
      id="topics"
      aria-label="Topics"
      items={Topic.all}
      selected={@topic}
      on.select={@topic = value}
    >
      view label(item) { {item.title} }
    </tabs.Tabs>
    <tabs.Panel id="topics">
      <div id="desk-page" class="desk-page">
        match @topic {
          :gearing => <Gearing/>
          :tins => <Tins/>
          :crews => <Crews station={@station} on.choose={@station = value}/>
          :changes => <Changes/>
        }
      </div>
    </tabs.Panel>
    <footer>
      <label>
        <input type="checkbox" role="switch" checked={chimes.is_on} on.change={chimes.toggle()}/>
        "Chimes"
      </label>
      <button class="ghost small" on.click={help.open()}>"How it works"</button>
      <button class="ghost small" on.click={await offer_fresh_start()}>"Start again"</button>
    </footer>
  </div>
}
