// Shows a change to an entry or an exposure, and the sessions that it would overturn.
import ../../share/calendar
import ../../src/fact { Fact }
import ../../src/petitions { AffectedSession }
import ../../src/session { SessionId }
import ./exposure_views { AccountText }
import ./score_views { ChangeOfHands, ScoreText, SecretBadge }

pub table change_name(is_exposure: Bool, has_old: Bool, has_new: Bool) -> Str {
  false | false | _     => "New entry"
  false | true  | true  => "Amendment"
  false | true  | false => "Strike"
  true  | false | _     => "New exposure"
  true  | true  | true  => "Amendment to an exposure"
  true  | true  | false => "Strike of an exposure"
}

// What counted before is crossed out.
pub view ChangeText(was: Fact?, fact: Fact?) {
  <div class="change">
    if was is some(old_fact) { <del class="uncounted"><FactText fact={old_fact}/></del> }
    if fact is some(new_fact) { <FactText fact={new_fact}/> }
  </div>
}

pub view FactText(fact: Fact) {
  match fact {
    :score(score) => <ScoreText score={score}></ScoreText>
    :exposure(it) => <AccountText day={it.day} account={it.account}></AccountText>
  }
}

// The words by which a button tells one entry from another.
pub table words_of(fact: Fact) -> Text {
  :score(score)       => score.note
  :exposure(exposure) => exposure.account
}

pub view SessionLink(id: SessionId, party: Str, title: Str) {
  <a href="/sessions/{id.party}/{id.number}">"{party}, session {id.number}: {title}"</a>
}

pub view AffectedList(affected: [AffectedSession]) {
  <ul class="affected">
    for session in affected {
      <li>
        <SessionLink id={session.id} party={session.party} title={session.title}/>
        for i, handover in session.handovers key i {
          <p>
            <span>
              "{handover.place.title} on {calendar.span(handover.day, handover.last_day)}: "
            </span>
            <ChangeOfHands was={handover.was} becomes={handover.becomes}/>
            if handover.is_secret { <SecretBadge/> }
          </p>
        }
      </li>
    }
  </ul>
}

// What a waiting change would do as things stand, which may be nothing by now.
pub view Stakes(affected: [AffectedSession]) {
  if affected.is_empty() {
    <p>"It no longer overturns anything."</p>
  } else {
    <p>"It would overturn {affected.size.with_noun("session", "sessions")}:"</p>
    <AffectedList affected={affected}/>
  }
}
