// The panel beside the map.
import ./gearing { Gearing }

pub view Desk() {
  <div class="desk"><div class="sheet-of-paper"><Gearing/></div></div>
}
