// Every tin to choose from, or the journey of the one that's being followed.
import icons { Icon }
import ../following
import ../rules/atlas { Kitchen }
import ../rules/forecast { Journey }
import ../rules/marks { customers }
import ../rules/words
import ../running
import ./desk
import ./lid { Lid }

pub view Tins() {
  if following.journey is some(journey) { <Itinerary journey={journey}/> } else { <Rack/> }
}

view Rack() {
  example = customers[2]

  <div class="portrait">
    <Lid mark={example.mark}/>
    <div>
      <h2>"How to read a lid"</h2>
      <p>
        "The colour is the home kitchen, the letters are the office, and the number is the desk. "
        "This is {example.name}’s, from {example.mark.kitchen.title} to {example.mark.office.title}."
      </p>
    </div>
  </div>
  <p>"Touch a tin, here or on the map, to see its journey ahead. The hollow ones are empty."</p>
  for kitchen in Kitchen.all {
    <div class="rack kitchen-{kitchen.name}" role="group" aria-label="Tins from {kitchen.title}">
      <small>{kitchen.title}</small>
      for id, customer in customers key id {
        if customer.mark.kitchen != kitchen { continue }
        <button
          class="plain"
          class.is-empty={not running.now.tins[id].trip.is_full}
          aria-label="Follow {customer.name}’s tin, {customer.mark.code()}"
          on.click={desk.show_tin(id)}
        >
          {customer.mark.office.code}<br/>"{customer.mark.desk}"
        </button>
      }
    </div>
  }
}

view Itinerary(journey: Journey) {
  customer = customers[journey.tin]
  mark = customer.mark

  <div class="portrait">
    <Lid mark={mark}/>
    <div>
      <h2>"{customer.name}’s tin"</h2>
      <p>"{mark.kitchen.title} to {mark.office.title}, desk {mark.desk}"</p>
      <small class="whereabouts">
        {words.whereabouts(running.now.railway, running.now.tins[journey.tin])}
      </small>
    </div>
    <button class="ghost icon" aria-label="Stop following" on.click={following.stop()}>
      <Icon name={icons.x}/>
    </button>
  </div>
  <Promises journey={journey}/>
  <ol id="legs" class="legs kitchen-{mark.kitchen.name}" aria-label="The journey ahead">
    for leg in following.legs_ahead {
      is_now = leg.tick <= running.now.tick
      <li
        class.is-now={is_now}
        class.is-full={leg.state.trip.is_full}
        class.is-stop={leg.state.place is :desk(_) | :home(_)}
      >
        <b>
          if is_now { "now" } else { "{leg.tick}" }
        </b>
        <span>{words.whereabouts(running.now.railway, leg.state)}</span>
        if leg.wait > 1 and not is_now { <small>"after waiting {leg.wait}"</small> }
      </li>
    }
  </ol>
}

pub view Promises(journey: Journey) {
  <div class="promises">
    if journey.delivery() is some(tick) {
      <Promise title="At the desk" tick={tick} first={following.first_promise?.delivery()}/>
    }
    <Promise
      title="Home again"
      tick={journey.homecoming()}
      first={following.first_promise?.homecoming()}
    />
  </div>
}

view Promise(title: Str, tick: Int, first: Int?) {
  live ticks_left = tick - running.now.tick

  <p class="promise">
    <small>{title}</small>
    <b>"Tick {tick}"</b>
    <small>
      if @ticks_left > 0 { "in {@ticks_left.with_noun("tick", "ticks")}" } else { "arrived" }
    </small>
    if first is some(before) and before != tick {
      <small class="revised">"Your change moved it from {before}"</small>
    }
  </p>
}
