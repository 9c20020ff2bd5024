// The tins, seen from above. A full one shows its painted lid, and an empty one its steel inside.
import ../rules/marks { TinId, customers }
import ../running
import ./motion

pub view Tin(id: TinId) {
  mark = customers[id].mark

  <g
    class="tin kitchen-{mark.kitchen.name}"
    class.is-empty={not running.now.tins[id].trip.is_full}
    data-mark={mark.code()}
    transform="translate({motion.tins[id].svg()})"
  >
    if running.now.tins[id].place is :desk(_) { <circle class="ripple" r="34"/> }
    <circle class="steel" r="8.5"/>
    <circle class="lid" r="6.2"/>
    <text y="3.4">"{mark.desk}"</text>
  </g>
}
