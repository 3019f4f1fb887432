// Shows how a secret came to light.
import icons { Icon }
import ../../share/calendar
import ../../share/calendar { Day }
import ../../share/standings { Score }
import ../../src/petitions { Subject }
import ../../src/session { SessionId }
import ../../src/story { Event, Exposed }
import ./score_views { ScoreText }

pub view ExposedBadge() {
  <span class="badge warning"><Icon name={icons.eye}/>"Exposed"</span>
}

// A party, with its session if the reader may open that.
pub view Source(party: Str, session: SessionId?, is_linked: Bool) {
  if session is some(id) {
    label = "{party}, session {id.number}"
    if is_linked {
      <a href="/sessions/{id.party}/{id.number}">{label}</a>
    } else {
      <span>{label}</span>
    }
  } else {
    {party}
  }
}

pub view ExposureNotes(exposures: [Exposed], is_linked: Bool = true) {
  for i, it in exposures key i { <ExposureNote exposed={it} is_linked={is_linked}/> }
}

pub view ExposureNote(exposed: Exposed, is_linked: Bool = true, why_idle: Text? = none) {
  <small class="exposure-note">
    "Exposed on {calendar.date(exposed.day)} by "
    <Source party={exposed.party} session={exposed.session} is_linked={is_linked}/>
    ": {exposed.account}"
    if why_idle is some(reason) { " " <span class="badge">"Idle"</span> " since {reason}" }
  </small>
}

// An entry as players get it, on the day that it happened.
pub view EventText(known: Event) {
  <ScoreText score={Score { ..known.score, day: known.happened_on }}>
    if not known.exposures.is_empty() { <ExposedBadge/> }
  </ScoreText>
  <ExposureNotes exposures={known.exposures}/>
}

// An exposure, laid out as a score is. `children` go at the end of the small print.
pub view AccountText(day: Day, account: Str, children: view()) {
  <div class="score account-text">
    <span class="points"><Icon name={icons.eye}/></span>
    <div>
      <p>{account}</p>
      <small><span>"Came out on {calendar.date(day)}"</span> children()</small>
    </div>
  </div>
}

// The entry that an exposure is about.
pub view SubjectText(subject: Subject, says_if_idle: Bool) {
  <div class="subject">
    <ScoreText score={subject.score}>
      <Source party={subject.party} session={subject.id.session} is_linked={true}/>
    </ScoreText>
    if says_if_idle and subject.why_idle is some(reason) {
      <p class="idle">
        <span class="badge">"Idle"</span>
        " Players are sent nothing of this exposure, since {reason}."
      </p>
    }
  </div>
}
