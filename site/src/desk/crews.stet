// One station's crew, and the list of stations to choose from.
import icons { Icon }
import ../map/carriers { Figure }
import ../rules/advice { Advice }
import ../rules/atlas { Handover, Site, Station, stations }
import ../rules/city { Change }
import ../rules/words
import ../running
import ./counting
import ./mukadams { mukadam }

pub view Crews(station: Station, on.choose: Station) {
  <Leader station={station}/>
  <Opinion/>
  <Staffing station={station}/>
  if station is :handover(handover) { <SiteChoice handover={handover}/> }
  <div class="roster" role="group" aria-label="Stations">
    for other in stations key other.index() {
      <button class="small" aria-pressed={other == station} on.click={on.choose(other)}>
        "{words.station_title(running.now.railway, other)} "
        <b>"{running.now.crew(other).strength}"</b>
      </button>
    }
  </div>
}

view Leader(station: Station) {
  leader = mukadam(station)

  <div class="portrait">
    <svg class="likeness" viewBox="-23 -27 46 46" aria-hidden="true">
      <Figure stride={0.0} has_crate={true}/>
    </svg>
    <div>
      <CrewTitle station={station}/>
      <small>"{leader.years} years a dabbawala. {leader.knack}"</small>
    </div>
  </div>
}

pub view CrewTitle(station: Station) {
  <h2>"{mukadam(station).name}’s crew at {words.station_title(running.now.railway, station)}"</h2>
}

pub view Opinion() {
  <p class="advice" role="status">
    if counting.opinion is some(opinion) { "“{say(opinion)}”" } else { "He’s counting the trains…" }
  </p>
  <small>"His advice rests on a {advice.trial_ticks.with_commas()}-tick trial."</small>
}

fn say(opinion: Advice) -> Text {
  match opinion {
    :leave_it if running.now.spare_carriers == 0 =>
      "There’s nobody left to lend, so leave us as we are."
    :leave_it => "We have it in hand. Leave us as we are."
    :more_lunches(change, percent) =>
      "{request(change)}, and the city gets about {percent}% more lunches."
    :quicker(change, ticks) =>
      "{request(change)}, and the average lunch is about {ticks.to_fixed(1)} ticks quicker."
  }
}

fn request(change: Change) -> Text {
  :move_handover(handover, site) = change else return "Lend us one more carrier"
  "Move us to {atlas.bridge(handover, site).title}"
}

table duty(station: Station) -> Str {
  :kitchen(_)  => "The cook packs up to one lunch for each carrier whenever the train goes by."
  :office(_)   => "Each carrier takes one lunch to its desk, or brings one empty back."
  :handover(_) => "Each carrier reads the lids, and takes up to four tins across in a crate."
}

view Staffing(station: Station) {
  live crew = running.now.crew(station)
  live queues = running.now.queues(station)

  <dl class="tally">
    <div><dt>"on duty"</dt><dd>"{@crew.strength}"</dd></div>
    <div><dt>"tins to pick up"</dt><dd>"{@queues.near + @queues.far}"</dd></div>
    <div><dt>"tins carried"</dt><dd>{@crew.tins_carried.with_commas()}</dd></div>
  </dl>
  <div class="row lending">
    <Lending station={station}/>
    <small>"{running.now.spare_carriers} spare"</small>
  </div>
  <small>{duty(station)}</small>
}

pub view Lending(station: Station) {
  <button
    class="primary"
    disabled={not running.now.allows(:lend(station))}
    on.click={running.change(:lend(station))}
  >
    <Icon name={icons.user_plus}/>"Lend a carrier"
  </button>
  <button
    disabled={not running.now.allows(:recall(station))}
    on.click={running.change(:recall(station))}
  >
    "Call one back"
  </button>
}

view SiteChoice(handover: Handover) {
  <div class="segmented sites" role="group" aria-label="Where the handover stands">
    for site in Site.all {
      bridge = atlas.bridge(handover, site)
      <button
        aria-pressed={site == running.now.railway.site(handover)}
        on.click={running.change(:move_handover(handover, site))}
      >
        "{bridge.title} " <small>"{bridge.walk}-tick walk"</small>
      </button>
    }
  </div>
}
