// Shows a change to an entry, and the sessions that it would overturn.
import ../../share/calendar
import ../../src/fact { Fact }
import ../../src/petitions { AffectedSession }
import ../../src/session { SessionId }
import ./score_views { ChangeOfHands, ScoreText, SecretBadge }

pub table change_name(has_old: Bool, has_new: Bool) -> Str {
  false | _     => "New entry"
  true  | true  => "Amendment"
  true  | false => "Strike"
}

// What counted before is crossed out.
pub view ChangeText(was: Fact?, fact: Fact?) {
  <div class="change">
    if was is some(old_fact) { <del class="uncounted"><FactText fact={old_fact}/></del> }
    if fact is some(new_fact) { <FactText fact={new_fact}/> }
  </div>
}

pub view FactText(fact: Fact) {
  if fact is :score(score) { <ScoreText score={score}></ScoreText> }
}

// The words by which a button tells one entry from another.
pub table words_of(fact: Fact) -> Text {
  :score(score)       => score.note
  :exposure(exposure) => exposure.account
}

pub view SessionLink(id: SessionId, party: Str, title: Str) {
  <a href="/sessions/{id.party}/{id.number}">"{party}, session {id.number}: {title}"</a>
}

pub view AffectedList(affected: [AffectedSession]) {
  <ul class="affected">
    for session in affected {
      <li>
        <SessionLink id={session.id} party={session.party} title={session.title}/>
        for i, handover in session.handovers key i {
          <p>
            <span>"{handover.place.title} on {calendar.date(handover.day)}: "</span>
            <ChangeOfHands was={handover.was} becomes={handover.becomes}/>
            if handover.is_secret { <SecretBadge/> }
          </p>
        }
      </li>
    }
  </ul>
}

// What a waiting change would do as things stand, which may be nothing by now.
pub view Stakes(affected: [AffectedSession]) {
  if affected.is_empty() {
    <p>"It no longer overturns anything."</p>
  } else {
    <p>"It would overturn {affected.size.with_noun("session", "sessions")}:"</p>
    <AffectedList affected={affected}/>
  }
}
