// The campaign as one person may know it. The page adds these scores up for whichever day is
// chosen.
import server/backend { User }
import ../share/calendar
import ../share/calendar { Day }
import ../share/standings { Score }
import ./fact { Account }
import ./knowledge { Line, Telling }
import ./session { SessionId }
import ./state { State, Viewer }

// In both of these, `session` is none if the reader may not open it.
pub data Exposed { day: Day, party: Text, session: SessionId?, account: Account }

// For players, an exposed secret's score is public, and on the day that it came to light. The
// exposures are those that have effect and that the reader has reached, earliest first.
pub data Event {
  score: Score,
  happened_on: Day,
  party: Text,
  session: SessionId?,
  exposures: List<Exposed>,
}

// Where a party has got to.
pub data Bookmark { key party: Int, name: Text, day: Day }

pub data Story {
  // The party whose players know it this way, or none if it has everything.
  party: Text?,
  first_day: Day,
  // The day that the board opens on.
  today: Day,
  last_day: Day,
  bookmarks: List<Bookmark>,
  // In the order of the story.
  events: List<Event>,
}

// A game master can pass a party, to get exactly what its players do.
export query so_far(user: User, db: State, as_party: Int?) -> Story {
  claim if succeeds and user.role < 1 {
    every event in result.events {
      not event.score.is_secret and db.has_reached(user.id, event.score.day)
    }
  }

  spec party = db.viewpoint(user, as_party)
  claim if db.parties_exist() and as_party is none and (user.role >= 1 or party is not none) {
    succeeds
  }

  claim if succeeds {
    every event in result.events { links_only_to(party, event) }
  }

  claim if succeeds {
    every event in result.events { db.lines_known(party).any(line => is_sent_as(line, event)) }
  }

  claim if succeeds {
    is_permutation(result.events.map(it => it.score), db.lines_known(party).map(it => it.score))
  }

  claim if succeeds and party is some(own) {
    db.is_date_of(own, result.last_day) and result.today == result.last_day
  }

  claim if succeeds {
    every id: Int {
      if db.parties.has(id) and (party is none or party == id) {
        db.is_date_of(id, 0) or result.bookmarks.any(it => it.party == id)
      }
    }
  }

  claim if succeeds {
    every it in result.bookmarks {
      db.is_date_of(it.party, it.day) and it.day <= result.last_day
    }
  }

  viewer = db.viewer(user).narrowed_to(as_party)
  bookmarks = bookmarks_for(db, viewer)
  events = events_for(db, viewer, db.lines_seen(viewer))
  last_day = bookmarks.map(it => it.day).max() else 0
  first_day = (bookmarks.map(it => it.day) + events.map(it => it.score.day)).min() else 0
  Story {
    party: if viewer.party is some(id) { db.party(id).name } else { none },
    first_day: calendar.start_of_month(first_day),
    today: bookmarks.first_where(it => db.is_run_by(it.party, user.id))?.day else last_day,
    last_day,
    bookmarks,
    events,
  }
}

// This is public for the proof in secrecy.stet.
pub fn bookmarks_for(db: State, viewer: Viewer) -> List<Bookmark> {
  claim succeeds
  claim if succeeds {
    every it in result {
      db.is_date_of(it.party, it.day) and viewer.sees_party(it.party)
    }
  }

  claim if succeeds {
    every party: Int {
      if viewer.sees_party(party) and db.parties.has(party) {
        db.is_date_of(party, 0) or result.any(it => it.party == party)
      }
    }
  }

  playing = db.parties_seen(viewer).filter(id => not db.sessions_seen(viewer, id).is_empty())
  playing.map(id => Bookmark { party: id, name: db.party(id).name, day: db.date_of(viewer, id) })
}

// In the order of the story.
pub fn events_for(db: State, viewer: Viewer, lines: [Line]) -> List<Event> {
  claim if lines.all(line => db.has_parties_of(line)) { succeeds }
  claim if succeeds {
    is_permutation(result.map(it => it.score), lines.map(it => it.score))
  }

  claim if succeeds {
    every event in result { lines.any(line => is_sent_as(line, event)) }
  }

  claim if succeeds {
    every event in result { links_only_to(viewer.party, event) }
  }

  events = lines.map(line => Event {
    score: line.score,
    happened_on: line.happened_on,
    party: db.party(line.session.party).name,
    session: link_for(viewer, line.session),
    exposures: exposures_for(db, viewer, line.tellings),
  })

  events.sorted_by(event => event.score.day)
}

pub fn exposures_for(db: State, viewer: Viewer, tellings: [Telling]) -> List<Exposed> {
  claim if tellings.all(it => db.parties.has(it.session.party)) { succeeds }
  claim if succeeds { has_accounts_of(result, tellings) }
  claim if succeeds {
    every it in result { may_link(viewer.party, it.session) }
  }

  exposures = tellings.map(it => Exposed {
    day: it.day,
    party: db.party(it.session.party).name,
    session: link_for(viewer, it.session),
    account: it.account,
  })

  prove exposures.map(it => (it.day, it.account)) == tellings.map(it => (it.day, it.account))
  exposures.sorted_by(it => it.day)
}

fn link_for(viewer: Viewer, session: SessionId) -> SessionId? {
  if viewer.sees_party(session.party) { session } else { none }
}

// ## For the claims

// Whether an event has a line's score, the day that it happened, and each of its exposures once.
pub spec fn is_sent_as(line: Line, event: Event) -> Bool {
  event.score == line.score
    and event.happened_on == line.happened_on
    and has_accounts_of(event.exposures, line.tellings)
}

spec fn has_accounts_of(exposures: [Exposed], tellings: [Telling]) -> Bool {
  is_permutation(
    exposures.map(it => (it.day, it.account)),
    tellings.map(it => (it.day, it.account)),
  )
}

// Whether an event tells a party's players nothing of another party's sessions.
pub spec fn links_only_to(party: Int?, event: Event) -> Bool {
  may_link(party, event.session) and every it in event.exposures { may_link(party, it.session) }
}

spec fn may_link(party: Int?, session: SessionId?) -> Bool {
  if session is some(id) { party is none or party == id.party }
}
