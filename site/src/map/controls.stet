// The buttons on the map that change the railway.
import ../rules/atlas { Handover, Line, Site }
import ../rules/city { Change }
import ../rules/words
import ../running
import ./button { MapButton }
import ./layout

view ChangeButton(change: Change, children: view()) {
  <MapButton
    label={words.command(running.now.railway, change)}
    is_enabled={running.now.allows(change)}
    on.press={running.change(change)}
  >
    children()
  </MapButton>
}

// The plate on a gear's axle, with the loop's name and length.
pub view Hub(line: Line) {
  <g class="hub line-{line.name}" transform="translate({layout.centre(line).svg()})">
    <circle class="plate" r="55"/>
    <text class="name" y="-24">{line.title}</text>
    <text class="length" y="13">"{running.now.railway.track(line).length}"</text>
    <text class="unit" y="36">"tiles"</text>
    <ChangeButton change={:remove_tile(line)}>
      <circle class="knob" cx="-38" cy="3" r="17"/>
      <path class="sign" d="M-45 3h14"/>
    </ChangeButton>
    <ChangeButton change={:add_tile(line)}>
      <circle class="knob" cx="38" cy="3" r="17"/>
      <path class="sign" d="M31 3h14m-7-7v14"/>
    </ChangeButton>
  </g>
}

// A marker at each site that a handover could move to. A marker goes once it's pressed, and the
// group then keeps the focus.
pub view Sites(handover: Handover) {
  <g tabindex="-1" class="sites">
    for site in Site.all {
      if site == running.now.railway.site(handover) { continue }
      bridge = atlas.bridge(handover, site)
      ends = layout.walkway(:handover(handover), F64(bridge.near), F64(bridge.far))
      at = ends.near.mixed(ends.far, 0.5)
      <ChangeButton change={:move_handover(handover, site)}>
        <circle class="site" cx={at.x} cy={at.y} r="14"/>
        <path class="swap" d="M{at.svg()}m-6-3h12l-3-3m3 9h-12l3 3"/>
      </ChangeButton>
    }
  </g>
}
