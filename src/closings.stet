// Whether each session is open or closed. None of this is for players, since a session that closes
// could give a ruling away.
import calls { Seen }
import server/backend { Staff, Tx }
import ./account
import ./session { SessionId }
import ./sessions { ListedSession }
import ./state { State }

pub data Reopened { organizer: Text, at: Moment }

// `reopened` is the latest time, even if the session has closed again since.
pub data SessionStatus { is_closed: Bool, reopened: Reopened? }

export query of_session(staff: Staff, db: State, id: SessionId) -> SessionStatus {
  claim succeeds and result.is_closed == db.has_closed(id)

  closing = db.closing(staff, id)
  SessionStatus {
    is_closed: closing.is_closed,
    reopened: closing.reopened.map(it => Reopened {
      organizer: account.name_of(db, it.organizer_id),
      at: it.at,
    }),
  }
}

// The sessions that will close when the party records its next, in the order of their numbers.
export query still_open(staff: Staff, db: State, party: Int) -> List<ListedSession> {
  claim succeeds and every id: SessionId {
    result.any(it => it.id == id)
      == (id.party == party and db.recorded(id) is not none and not db.has_closed(id))
  }

  db.open_sessions(staff, party).map(((id, session)) => ListedSession { id, session })
}

// allow(mass-assignment): what was seen is only compared.
export mutation set_closed(
  staff: Staff,
  edit db: State,
  edit tx: Tx,
  seen: Seen<ListedSession>,
  is_closed: Bool,
) {
  claim if succeeds { tx.role >= 5 and db.has_closed(seen.value.id) == is_closed }
  claim db.differs_only_in_closing(old db, seen.value.id)

  state.check_organizer(tx)
  id = seen.value.id
  seen.check_unchanged(ListedSession { id, session: db.session(staff, id) })
  db.set_closed(tx, id, is_closed)
}
