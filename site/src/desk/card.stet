// Where the panel is below the map, this card answers a touch. It's made of the panel's own views
// and reads the panel's state, so that the two can't disagree.
import icons { Icon }
import ../following
import ../rules/marks { customers }
import ../running
import ./crews { CrewTitle, Lending, Opinion }
import ./desk
import ./tins { Promises }

pub view Card() {
  if not desk.is_card_open { return }
  <div class="card-lane">
    <section class="map-card" aria-label="What you touched">
      if desk.open_station is some(station) {
        <CrewTitle station={station}/>
        <div class="body">
          <Opinion/>
          <div class="staffing">
            <b>"{running.now.crew(station).strength} on duty"</b>
            <Lending station={station}/>
          </div>
        </div>
      } else if following.journey is some(journey) {
        customer = customers[journey.tin]
        <h2>"{customer.name}’s tin, {customer.mark.code()}"</h2>
        <div class="body"><Promises journey={journey}/></div>
      }
      <button class="more" on.click={desk.go_to_panel()}>"Full panel"</button>
      <button class="ghost icon close" aria-label="Close the card" on.click={desk.close_card()}>
        <Icon name={icons.x}/>
      </button>
    </section>
  </div>
}
