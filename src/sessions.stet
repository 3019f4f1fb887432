// The sessions that have been played.
import calls { Edit, Seen }
import server/backend { Staff, Tx, User }
import ../share/calendar { Day }
import ./account
import ./session { Session, SessionId }
import ./state { State }

pub data ListedSession { key id: SessionId, session: Session }

// A party, with its sessions in the order of the story.
pub data Journal {
  key party: Int,
  name: Text,
  game_master: Text,
  today: Day,
  sessions: List<ListedSession>,
  may_amend: Bool,
}

pub data SessionPage { listed: ListedSession, party: Text, may_amend: Bool }

// A player gets only their own party's.
export query journals(user: User, db: State) -> List<Journal> {
  viewer = db.viewer(user)
  db.parties_seen(viewer).map(id => Journal {
    party: id,
    name: db.party(id).name,
    game_master: account.name_of(db, db.party(id).game_master_id),
    today: db.date_of(viewer, id),
    sessions: db.sessions_seen(viewer, id)
      .map(((key, session)) => ListedSession { id: key, session })
      .sorted_by(it => (it.session.first_day, it.id.number)),
    may_amend: db.may_amend(user.id, user.role, id),
  })
}

export query one(user: User, db: State, id: SessionId) -> SessionPage {
  session = db.session_seen(db.viewer(user), id)
  SessionPage {
    listed: ListedSession { id, session },
    party: db.party(id.party).name,
    may_amend: db.may_amend(user.id, user.role, id.party),
  }
}

// allow(mass-assignment): a game master is meant to set all of a session.
export mutation add(
  _staff: Staff,
  edit db: State,
  edit tx: Tx,
  party: Int,
  session: Session,
) -> SessionId {
  db.add_session(tx, party, session)
}

// allow(mass-assignment): a game master is meant to set all of a session.
export mutation amend(
  _staff: Staff,
  edit db: State,
  edit tx: Tx,
  id: SessionId,
  change: Edit<Session>,
) -> Session {
  session = change.over(db.own_session(tx, id))
  db.amend_session(tx, id, session)
  session
}

// allow(mass-assignment): what was seen is only compared.
export mutation remove(_staff: Staff, edit db: State, edit tx: Tx, seen: Seen<ListedSession>) {
  id = seen.value.id
  seen.check_unchanged(ListedSession { id, session: db.own_session(tx, id) })
  db.remove_session(tx, id)
}
