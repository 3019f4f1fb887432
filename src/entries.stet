// A session's entries, as game masters see and change them. Players get theirs from story.stet.
import calls { Edit, Seen }
import server/backend { Staff, Tx }
import ../share/standings { Score }
import ./entry { Entry, EntryId }
import ./fact { Fact }
import ./petitions
import ./petitions { AffectedSession, Petition }
import ./session { SessionId }
import ./state { State }

// `waiting` is for an entry that doesn't count yet. One whose amendment waits is still `accepted`.
pub type Status = accepted | waiting | rejected | withdrawn | struck

pub data ListedEntry { key id: EntryId, score: Score, status: Status, petition: Petition? }

fn listed(db: State, staff: Staff, id: EntryId, saved: Entry) -> ListedEntry {
  petition = petitions.petition(db, staff, id, saved)
  ListedEntry { id, score: score_of(saved.wording()), status: status_of(saved), petition }
}

fn score_of(fact: Fact) -> Score {
  fact.as_score() else fail calls.not_found("There's no such entry.")
}

pub fn status_of(saved: Entry) -> Status {
  if saved.accepted is not none { return :accepted }
  if saved.waiting is not none { return :waiting }
  match saved.history.last()?.outcome {
    some(:withdrawn) => :withdrawn
    some(:ruled(ruling)) if not ruling.is_approved => :rejected
    else => :struck
  }
}

// In the order of the story.
export query of_session(staff: Staff, db: State, session: SessionId) -> List<ListedEntry> {
  rows = db.entries_in(staff, session).filter(((_, saved)) => saved.wording() is :score(_))
  rows.map(((id, saved)) => listed(db, staff, id, saved)).sorted_by(it => it.score.day)
}

// What an entry would overturn if it were saved as `score`. A new entry has no number yet, and
// an unfinished form has no score.
// allow(mass-assignment): nothing is saved.
export query preview(
  staff: Staff,
  db: State,
  session: SessionId,
  number: Int?,
  score: Score?,
) -> List<AffectedSession> {
  typed = score else return []
  id = EntryId { session, number: number else 0 }
  petitions.affected_sessions(db, staff, db.preview(staff, id, :score(typed)))
}

// allow(mass-assignment): a game master is meant to set all of a score.
export mutation add(_staff: Staff, edit db: State, edit tx: Tx, session: SessionId, score: Score) {
  claim if succeeds {
    any number: Int {
      db.has_taken(old db, EntryId { session, number }, :score(score))
        and old db.is_unused(EntryId { session, number })
    }
  }

  db.add_entry(tx, session, :score(score))
}

// allow(mass-assignment): a game master is meant to set all of a score.
export mutation amend(
  _staff: Staff,
  edit db: State,
  edit tx: Tx,
  id: EntryId,
  change: Edit<Score>,
) -> Score {
  // An amendment never brings back an entry that was struck, rejected or withdrawn.
  claim if old db.counted(id.key()) is none { fails }
  claim if succeeds { db.has_taken(old db, id, :score(result)) }
  claim if succeeds and old db.counted(id.key()) is some(:score(was)) {
    change.over(was) returns typed and result == typed
  }

  counted = db.own_entry(tx, id).accepted
    else fail calls.invalid("This entry no longer counts. To bring it back, use “Enter again”.")

  score = change.over(score_of(counted))
  db.change_entry(tx, id, :score(score))
  score
}

// For an entry that was struck, rejected or withdrawn.
// allow(mass-assignment): a game master is meant to set all of a score.
export mutation enter_again(
  _staff: Staff,
  edit db: State,
  edit tx: Tx,
  id: EntryId,
  change: Edit<Score>,
) -> Score {
  claim if succeeds { db.has_taken(old db, id, :score(result)) }

  saved = db.own_entry(tx, id)
  if saved.accepted is not none { fail calls.invalid("This entry already counts.") }
  score = change.over(score_of(saved.wording()))
  db.change_entry(tx, id, :score(score))
  score
}

// allow(mass-assignment): what was seen is only compared.
export mutation strike(staff: Staff, edit db: State, edit tx: Tx, seen: Seen<ListedEntry>) {
  claim if succeeds { db.has_taken(old db, seen.value.id, none) }

  id = seen.value.id
  seen.check_unchanged(listed(db, staff, id, db.own_entry(tx, id)))
  db.change_entry(tx, id, none)
}
