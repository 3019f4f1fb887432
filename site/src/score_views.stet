// The small pieces that show factions, points and scores wherever they appear.
import icons { Icon }
import ../../share/calendar
import ../../share/standings { Score }
import ../../share/world { Faction }

// A true minus sign is as wide as a plus, so columns of numbers line up.
pub fn numeral(number: Int) -> Text {
  if number < 0 { "−{number.abs()}" } else { "{number}" }
}

pub fn signed(number: Int) -> Text {
  if number > 0 { "+{number}" } else { numeral(number) }
}

pub view FactionName(faction: Faction?) {
  if faction is some(named) {
    <span class="faction of-{named.name}">{named.title}</span>
  } else {
    <span class="faction of-nobody">"Nobody"</span>
  }
}

pub view ChangeOfHands(was: Faction?, becomes: Faction?) {
  <FactionName faction={was}/>
  <Icon name={icons.arrow_right}/>
  <span class="sr-only">" becomes "</span>
  <FactionName faction={becomes}/>
}

pub view PointsFigure(points: Int) {
  <span class="points" class.loss={points < 0}>{signed(points)}</span>
}

pub view SecretBadge() {
  <span class="badge secret"><Icon name={icons.eye_off}/>"Secret"</span>
}

// `children` go at the end of the small print.
pub view ScoreText(score: Score, children: view()) {
  <div class="score">
    <PointsFigure points={score.points}/>
    <div>
      <p>{score.note}</p>
      <small>
        <FactionName faction={score.faction}/>
        if score.place is some(place) { <span>{place.title}</span> }
        <span>{calendar.date(score.day)}</span>
        if score.is_secret { <SecretBadge/> }
        children()
      </small>
    </div>
  </div>
}
