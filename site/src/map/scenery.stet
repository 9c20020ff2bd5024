// The coast, and a few sights. The land runs past the map's edges, to fill a frame of any shape.

const island_city = "M-20-600C40-300 30-80 62 10S20 130 34 190 8 290 48 338 150 372 176 398 "
  + "120 440 132 500 196 566 226 590 196 660 232 706 340 716 372 742 410 800 468 786 540 716 590 690 "
  + "700 650 700 585 760 520 796 470 812 380 826 330 884 240 878 160 840 40 870-600Z"

const mainland = "M900-600C872 40 908 70 914 160S868 270 858 340 826 450 850 530 930 610 962 660 "
  + "990 740 1060 762 1150 800 1130 1400H2400V-600Z"

const waves = [
  (40, 470), (70, 720), (150, 765), (-60, 380), (-90, 620), (660, 750), (790, 560), (900, 765),
]

const hills = [
  (470, 52), (528, 64), (580, 42), (1010, 96), (1150, 120), (1196, 142), (1210, 690), (1250, 712),
]

const palms = [
  (84, 120), (66, 146), (112, 352), (770, 62), (968, 190), (1230, 300), (1190, 580), (728, 500),
]

pub view Scenery() {
  <g aria-hidden="true">
    for coast in [island_city, mainland] {
      <path class="shallows" d={coast}/>
    }
    for coast in [island_city, mainland] {
      <path class="land" d={coast}/>
    }
    for index, (x, y) in waves key index {
      <path class="wave" d="M{x} {y}q6-7 12 0t12 0t12 0m-26 9q6-7 12 0t12 0"/>
    }
    for index, (x, y) in hills key index {
      <path class="hill" d="M{x - 34} {y}q18-44 36-22q14-14 32 22z"/>
    }
    for index, (x, y) in palms key index {
      <path class="palm" d="M{x} {y}q4-12 1-24m-13 5q5-9 13-5q8-4 13 5m-22-13q7 0 9 8q2-8 9-8"/>
    }
    <Boat x={96} y={640}/>
    <Boat x={750} y={660}/>
    <path class="land" d="M832 640q4-20 26-16t26 18-24 16-28-18z"/>
    <path class="hill" d="M843 646q9-24 17-10q7-6 14 10z"/>
    <text x="72" y="560">"Arabian Sea"</text>
    <text x="790" y="722">"Mumbai Harbour"</text>
  </g>
}

view Boat(x: Int, y: Int) {
  <path class="sail" d="M{x - 14} {y - 3}q8-24 24-32l-2 32z"/>
  <path class="hull" d="M{x - 20} {y}h42l-9 9h-26z"/>
}
