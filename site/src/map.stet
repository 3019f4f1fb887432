// The Saltmarch, with each place in the color of whoever holds it.
import ../../share/calendar { Day }
import ../../share/standings { Score, holder }
import ../../share/world { Place }

table outline(place: Place) -> Literal {
  :old_light  => "190,0 175,40 120,55 60,60 35,85 60,115 125,120 170,140 235,128 262,70 280,0"
  :crown_hill => "280,0 262,70 235,128 300,165 385,170 425,110 410,50 430,0"
  :cinderdeep => "430,0 410,50 425,110 385,170 460,200 530,180 600,195 600,0"
  :harbor     => "170,140 195,175 175,205 205,222 215,250 190,268 160,262 155,295 195,320 275,315 345,290 365,230 385,170 300,165 235,128"
  :salt_road  => "385,170 365,230 345,290 430,315 520,300 600,320 600,195 530,180 460,200"
  :mirefen    => "195,320 205,355 180,380 225,395 215,420 600,420 600,320 520,300 430,315 345,290 275,315"
}

table center(place: Place) -> (Int, Int) {
  :old_light  => (175, 88)
  :crown_hill => (338, 85)
  :cinderdeep => (512, 95)
  :harbor     => (285, 218)
  :salt_road  => (480, 246)
  :mirefen    => (405, 362)
}

pub view MapOfHolders(scores: [Score], day: Day) {
  <svg viewBox="0 0 600 420" role="img" aria-label="Map of the Saltmarch">
    <rect class="sea" width="600" height="420"/>
    <text class="sea-name" x="85" y="350">"The Grey Sea"</text>
    for place in Place.all {
      (held_by, (x, y)) = (holder(scores, place, day), center(place))
      <g class="region of-{held_by?.name else "nobody"}">
        <polygon points={outline(place)}/>
        <text class="place" x={x} y={y}>{place.title}</text>
        <text x={x} y={y + 22}>{held_by?.title else "Nobody"}</text>
      </g>
    }
  </svg>
}
