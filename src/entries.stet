// A session's entries, as game masters see and change them. Players get theirs from story.stet.
import calls { Edit, Seen }
import server/backend { Staff, Tx }
import ../share/standings { Score }
import ./entry { Entry, EntryId }
import ./session { SessionId }
import ./state { State }

pub type Status = accepted | struck

pub data ListedEntry { key id: EntryId, score: Score, status: Status }

fn listed(id: EntryId, saved: Entry) -> ListedEntry {
  ListedEntry {
    id,
    score: saved.wording(),
    status: if saved.accepted is none { :struck } else { :accepted },
  }
}

// In the order of the story.
export query of_session(staff: Staff, db: State, session: SessionId) -> List<ListedEntry> {
  db.entries_in(staff, session)
    .map(((id, saved)) => listed(id, saved))
    .sorted_by(it => it.score.day)
}

// allow(mass-assignment): a game master is meant to set all of a score.
export mutation add(_staff: Staff, edit db: State, edit tx: Tx, session: SessionId, score: Score) {
  db.add_entry(tx, session, score)
}

// allow(mass-assignment): a game master is meant to set all of a score.
export mutation amend(
  _staff: Staff,
  edit db: State,
  edit tx: Tx,
  id: EntryId,
  change: Edit<Score>,
) -> Score {
  score = change.over(db.own_entry(tx, id).wording())
  db.change_entry(tx, id, score)
  score
}

// allow(mass-assignment): what was seen is only compared.
export mutation strike(_staff: Staff, edit db: State, edit tx: Tx, seen: Seen<ListedEntry>) {
  id = seen.value.id
  seen.check_unchanged(listed(id, db.own_entry(tx, id)))
  db.change_entry(tx, id, none)
}
