// The sessions that have been played.
import calls { Edit, Seen }
import server/backend { Staff, Tx, User }
import ../share/calendar { Day }
import ../share/standings { Score, holder }
import ../share/world { Faction, Place }
import ./account
import ./session { Session, SessionId }
import ./state { State }
import ./story
import ./story { Event }

pub data ListedSession { key id: SessionId, session: Session }

// A party, with its sessions in the order of the story.
pub data Journal {
  key party: Int,
  name: Text,
  game_master: Text,
  today: Day,
  sessions: List<ListedSession>,
  may_amend: Bool,
}

// Who held one of a session's places on the day before it, and at its end.
pub data Holding { key place: Place, before: Faction?, after: Faction? }

// All as the reader may know it. `events` are the session's own entries, and `exposed` the secrets
// that came to light in it.
pub data SessionPage {
  listed: ListedSession,
  party: Text,
  holdings: List<Holding>,
  events: List<Event>,
  exposed: List<Event>,
  may_amend: Bool,
  may_delete: Bool,
}

// A player gets only their own party's.
export query journals(user: User, db: State) -> List<Journal> {
  claim succeeds == (user.role >= 1 or db.viewpoint(user, none) is not none)
  claim if succeeds {
    every it in result { it.sessions.size == db.sessions_played(it.party).size }
  }

  claim if succeeds {
    every it in result { it.sessions == in_story_order(db.sessions_played(it.party)) }
  }

  claim if succeeds {
    every it in result { db.is_date_of(it.party, it.today) }
  }

  viewer = db.viewer(user)
  db.parties_seen(viewer).map(id => Journal {
    party: id,
    name: db.party(id).name,
    game_master: account.name_of(db, db.party(id).game_master_id),
    today: db.date_of(viewer, id),
    sessions: in_story_order(db.sessions_seen(viewer, id)),
    may_amend: db.may_amend(user.id, user.role, id),
  })
}

fn in_story_order(rows: [(SessionId, Session)]) -> List<ListedSession> {
  claim result.size == rows.size
  claim is_permutation(result, rows.map(((id, session)) => ListedSession { id, session }))

  listed = rows.map(((id, session)) => ListedSession { id, session })
  listed.sorted_by(it => (it.session.first_day, it.id.number))
}

export query one(user: User, db: State, id: SessionId) -> SessionPage {
  spec lines_known = db.lines_known(db.viewpoint(user, none))
  claim if succeeds {
    result.listed.id == id and db.recorded(id) == result.listed.session
  }

  claim if succeeds {
    result.holdings == holdings(lines_known.map(it => it.score), result.listed.session)
  }

  claim if succeeds {
    is_permutation(
      result.events.map(it => it.score),
      lines_known.filter(it => it.session == id).map(it => it.score),
    )
  }

  claim if succeeds {
    is_permutation(
      result.exposed.map(it => it.score),
      lines_known.filter(line => line.tellings.any(it => it.session == id)).map(it => it.score),
    )
  }

  claim if succeeds {
    every event in result.events + result.exposed {
      story.links_only_to(db.viewpoint(user, none), event)
    }
  }

  viewer = db.viewer(user)
  (session, lines) = (db.session_seen(viewer, id), db.lines_seen(viewer))
  SessionPage {
    listed: ListedSession { id, session },
    party: db.party(id.party).name,
    holdings: holdings(lines.map(line => line.score), session),
    events: story.events_for(db, viewer, lines.filter(line => line.session == id)),
    exposed: story.events_for(db, viewer, lines.filter(line => line.is_exposed_in(id))),
    may_amend: db.may_amend(user.id, user.role, id.party),
    may_delete: db.may_delete(user, id),
  }
}

fn holdings(scores: [Score], session: Session) -> List<Holding> {
  claim result.map(it => it.place) == session.places
  claim every it in result { it.after == holder(scores, it.place, session.last_day) }
  claim every it in result {
    it.before
      == if session.first_day == 0 { none } else { holder(scores, it.place, session.first_day - 1) }
  }

  session.places.map(place => Holding {
    place,
    before: if Day.of(session.first_day - 1) is some(eve) {
      holder(scores, place, eve)
    } else {
      none
    },
    after: holder(scores, place, session.last_day),
  })
}

// allow(mass-assignment): a game master is meant to set all of a session.
export mutation add(
  _staff: Staff,
  edit db: State,
  edit tx: Tx,
  party: Int,
  session: Session,
) -> SessionId {
  claim if succeeds {
    result.party == party
      and old db.recorded(result) is none
      and db.records_as(old db, result, session)
  }

  // It's open, and closes just its own party's others.
  claim if succeeds and old db.closings_have_sessions() { not db.has_closed(result) }
  claim if succeeds {
    every id: SessionId {
      db.has_closed(id)
        == (old db.has_closed(id) or (id.party == party and old db.recorded(id) is not none))
    }
  }

  db.add_session(tx, party, session)
}

// allow(mass-assignment): a game master is meant to set all of a session.
export mutation amend(
  _staff: Staff,
  edit db: State,
  edit tx: Tx,
  id: SessionId,
  change: Edit<Session>,
) -> Session {
  claim if succeeds { db.records_as(old db, id, result) }

  session = change.over(db.own_session(tx, id))
  db.amend_session(tx, id, session)
  session
}

// allow(mass-assignment): what was seen is only compared.
export mutation remove(_staff: Staff, edit db: State, edit tx: Tx, seen: Seen<ListedSession>) {
  claim if succeeds { db.records_as(old db, seen.value.id, none) }
  claim every id: SessionId { db.has_closed(id) == old db.has_closed(id) }

  id = seen.value.id
  seen.check_unchanged(ListedSession { id, session: db.own_session(tx, id) })
  db.remove_session(tx, id)
}
