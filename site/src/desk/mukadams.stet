// A mukadam leads a crew of dabbawalas. These people are invented.
import ../rules/atlas { Station }

pub data Mukadam { name: Text, years: Int, knack: Text }

fn man(name: Str, years: Int, knack: Str) -> Mukadam { Mukadam { name, years, knack } }

pub table mukadam(station: Station) -> Mukadam {
  :kitchen(:borivali)      => man("Vitthal", 24, "He can hear the train coming two streets away.")
  :kitchen(:juhu)          => man("Sopan", 17, "He repaints each lid before its mark can fade.")
  :kitchen(:mulund)        => man("Namdev", 29, "He tells a full tin from an empty by its rattle.")
  :kitchen(:thane)         => man("Eknath", 12, "He keeps the whole rota in his head.")
  :kitchen(:vashi)         => man("Baban", 21, "He plans the longest round of all, over four loops.")
  :kitchen(:nerul)         => man("Kiran", 9, "He knows which lanes stay dry in the monsoon.")
  :office(:film_city)      => man("Santosh", 15, "He finds his five customers on any film set.")
  :office(:worli)          => man("Maruti", 26, "He has timed every staircase against its lift.")
  :office(:nariman_point)  => man("Pandurang", 33, "He knows each desk by its number, and by name.")
  :office(:colaba)         => man("Ganpat", 19, "He can cross the Causeway without spilling the dal.")
  :office(:ballard_estate) => man("Dattu", 22, "He lifts his tins off before the train has settled.")
  :office(:powai)          => man("Sachin", 11, "The engineering students come to him to study queues.")
  :office(:belapur)        => man("Ankush", 14, "People set their watches by his knock.")
  :handover(:west)         => man("Tukaram", 31, "He reads a whole crate of lids at a glance.")
  :handover(:middle)       => man("Dnyaneshwar", 36, "He runs the busiest bridge, and trained half the line.")
  :handover(:east)         => man("Bhau", 27, "He keeps a crate level in the wind off the creek.")
}
