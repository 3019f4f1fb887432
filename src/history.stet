// Every change that has been settled, for game masters and the organizer.
import server/backend { Staff }
import ./account
import ./entry { Entry, EntryId, Outcome }
import ./fact { Fact }
import ./petitions
import ./petitions { AffectedSession, Subject }
import ./session { SessionId }
import ./state { State }

pub data Verdict {
  is_approved: Bool,
  organizer: Text,
  reason: Text,
  at: Moment,
  affected: List<AffectedSession>,
}

pub type Ending = recorded | withdrawn | ruled(Verdict)

pub data Record {
  entry: EntryId,
  revision: Int,
  party: Text,
  session: Text,
  author: Text,
  at: Moment,
  was: Fact?,
  fact: Fact?,
  subject: Subject?,
  ending: Ending,
}

// The changes to a session's own entries, newest first.
export query of_session(staff: Staff, db: State, session: SessionId) -> List<Record> {
  records(db, staff, db.entries_in(staff, session))
}

// The approved changes that overturned something in a session, newest first.
export query overturning(staff: Staff, db: State, session: SessionId) -> List<Record> {
  records(db, staff, db.entries_at_odds_with(staff, session)).filter(record => {
    record.ending is :ruled(verdict)
      and verdict.is_approved
      and verdict.affected.any(it => it.id == session)
  })
}

// Newest first.
export query rulings(staff: Staff, db: State) -> List<Record> {
  records(db, staff, db.ruled_entries(staff)).filter(record => record.ending is :ruled(_))
}

fn records(db: State, staff: Staff, entries: [(EntryId, Entry)]) -> List<Record> {
  var found = List<Record>()
  for (id, saved) in entries {
    for revision, step in saved.history {
      found.push(Record {
        entry: id,
        revision,
        party: db.party(id.session.party).name,
        session: db.title_of(staff, id.session),
        author: account.name_of(db, step.change.author_id),
        at: step.change.at,
        was: step.was,
        fact: step.change.fact,
        subject: petitions.subject_of_change(db, staff, step.was, step.change.fact),
        ending: ending_of(db, staff, step.outcome),
      })
    }
  }

  // Changes that were approved in one go share a time, and were taken oldest first.
  found
    .sorted_by(it => (if it.ending is :ruled(verdict) { verdict.at } else { it.at }, it.at))
    .reversed()
}

fn ending_of(db: State, staff: Staff, outcome: Outcome) -> Ending {
  match outcome {
    :recorded => :recorded
    :withdrawn => :withdrawn
    :ruled(ruling) => :ruled(Verdict {
      is_approved: ruling.is_approved,
      organizer: account.name_of(db, ruling.organizer_id),
      reason: ruling.reason,
      at: ruling.at,
      affected: petitions.affected_sessions(db, staff, ruling.at_stake),
    })
  }
}
