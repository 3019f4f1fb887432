// Settled changes, as game masters see them on a session's screen and among the rulings.
import widgets/relative_time { RelativeTime }
import ../../src/history { Ending, Record, Verdict }
import ../../src/session { SessionId }
import ./exposure_views { SubjectText }
import ./petition_views { AffectedList, ChangeText, SessionLink, change_name }

// Tells a session's game master that the ground has moved under what they played.
pub view OverturnNotice(session: SessionId) {
  live found = Server.history.overturning(session)

  if @found is some(records) and not records.is_empty() {
    <div class="stakes overturned">
      <h2>"A ruling has overturned part of this session"</h2>
      <RecordList records={records} names_session={true}/>
    </div>
  }
}

pub view SessionHistory(session: SessionId) {
  live found = Server.history.of_session(session)

  if @found is some(records) and not records.is_empty() {
    <details class="history">
      <summary>"History ({records.size.with_noun("change", "changes")})"</summary>
      <RecordList records={records} names_session={false}/>
    </details>
  }
}

pub view RecordList(records: [Record], names_session: Bool) {
  <ol class="records">
    for record in records key (record.entry, record.revision) {
      <li>
        <header>
          <EndingBadge ending={record.ending}/>
          <strong>
            "{change_name(record.subject is not none, record.was is not none, record.fact is not none)} from {record.author}"
          </strong>
          <small class="muted">
            if names_session {
              <SessionLink id={record.entry.session} party={record.party} title={record.session}/>
              " · "
            }
            <RelativeTime at={record.at} is_past={true}/>
          </small>
        </header>
        <ChangeText was={record.was} fact={record.fact}/>
        if record.subject is some(subject) { <SubjectText subject={subject} says_if_idle={false}/> }
        if record.ending is :ruled(verdict) { <VerdictText verdict={verdict}/> }
      </li>
    }
  </ol>
}

view EndingBadge(ending: Ending) {
  match ending {
    :recorded => <span class="badge">"Recorded"</span>
    :withdrawn => <span class="badge">"Withdrawn"</span>
    :ruled(verdict) if verdict.is_approved => <span class="badge success">"Approved"</span>
    :ruled(_) => <span class="badge danger">"Rejected"</span>
  }
}

view VerdictText(verdict: Verdict) {
  <div class="verdict">
    <p>
      if verdict.is_approved {
        "Approved by {verdict.organizer}"
      } else {
        "Rejected by {verdict.organizer}"
      }
      if verdict.reason.is_blank() { "." } else { ": “{verdict.reason}”" }
    </p>
    if not verdict.affected.is_empty() {
      <small class="muted">
        if verdict.is_approved { "It overturned:" } else { "It would have overturned:" }
      </small>
      <AffectedList affected={verdict.affected}/>
    }
  </div>
}
