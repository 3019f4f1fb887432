// A session's exposures, as game masters see and change them. Players get theirs from story.stet.
import calls { Edit, Seen }
import server/backend { Staff, Tx }
import ../share/calendar { Day }
import ../share/standings { Score }
import ./entries
import ./entries { Status }
import ./entry { Entry, EntryId }
import ./fact { Account, Exposure, Fact }
import ./petitions
import ./petitions { AffectedSession, Petition, Subject }
import ./session { SessionId }
import ./state { State }
import ./story
import ./story { Exposed }

// All that an amendment can change.
pub data Details { day: Day, account: Account }

pub data ListedExposure {
  key id: EntryId,
  details: Details,
  subject: Subject,
  status: Status,
  petition: Petition?,
}

pub data Secret { key id: EntryId, score: Score, party: Text, exposures: List<Exposed> }

// An exposure that counts, as the row of the entry that it's about shows it.
pub data EntryExposure { entry: EntryId, exposed: Exposed, why_idle: Text? }

fn listed(db: State, staff: Staff, id: EntryId, saved: Entry) -> ListedExposure {
  exposure = exposure_of(saved.wording())
  ListedExposure {
    id,
    details: details_of(exposure),
    subject: petitions.subject_of(db, staff, exposure),
    status: entries.status_of(saved),
    petition: petitions.petition(db, staff, id, saved),
  }
}

fn exposure_of(fact: Fact) -> Exposure {
  fact.as_exposure() else fail calls.not_found("There's no such exposure.")
}

fn details_of(exposure: Exposure) -> Details {
  Details { day: exposure.day, account: exposure.account }
}

fn exposing(secret: EntryId, details: Details) -> Fact {
  :exposure(Exposure { secret, day: details.day, account: details.account })
}

// In the order of the story.
export query of_session(staff: Staff, db: State, session: SessionId) -> List<ListedExposure> {
  rows = db.entries_in(staff, session).filter(((_, saved)) => saved.wording() is :exposure(_))
  rows.map(((id, saved)) => listed(db, staff, id, saved)).sorted_by(it => it.details.day)
}

// The exposures of a session's entries, wherever they were recorded, earliest first. It has all
// that count, even if they're idle.
export query of_entries(staff: Staff, db: State, session: SessionId) -> List<EntryExposure> {
  found = db.exposures(staff).filter(((_, it)) => it.secret.session == session)
  found.sorted_by(((_, it)) => it.day).map(((recorded_in, it)) => EntryExposure {
    entry: it.secret,
    exposed: Exposed {
      day: it.day,
      party: db.party(recorded_in.party).name,
      session: recorded_in,
      account: it.account,
    },
    why_idle: it.why_idle(db.entry(staff, it.secret).accepted),
  })
}

// Every party's secrets that count, each with the exposures that have effect on it.
export query secrets(staff: Staff, db: State) -> List<Secret> {
  db.secrets(staff).map(((id, line)) => Secret {
    id,
    score: line.score,
    party: db.party(id.session.party).name,
    exposures: story.exposures_for(db, state.full_view(staff), line.tellings),
  })
}

// What an exposure would overturn if it were saved on `day`. A new one has no number yet, and an
// unfinished form has no day.
export query preview(
  staff: Staff,
  db: State,
  session: SessionId,
  number: Int?,
  secret: EntryId,
  day: Day?,
) -> List<AffectedSession> {
  fact = exposing(secret, Details { day: day else return [], account: "…" })
  id = EntryId { session, number: number else 0 }
  petitions.affected_sessions(db, staff, db.preview(staff, id, fact))
}

export mutation add(
  _staff: Staff,
  edit db: State,
  edit tx: Tx,
  session: SessionId,
  secret: EntryId,
  details: Details,
) {
  claim db.keeps_every_score(old db)
  claim if succeeds {
    any number: Int {
      db.has_taken(old db, EntryId { session, number }, exposing(secret, details))
        and old db.is_unused(EntryId { session, number })
    }
  }

  db.add_entry(tx, session, exposing(secret, details))
}

export mutation amend(
  _staff: Staff,
  edit db: State,
  edit tx: Tx,
  id: EntryId,
  change: Edit<Details>,
) -> Details {
  claim db.keeps_every_score(old db)

  // An amendment never brings back an exposure that was struck, rejected or withdrawn.
  claim if succeeds {
    old db.counted(id.key()) is some(:exposure(was))
      and db.has_taken(old db, id, exposing(was.secret, result))
      and change.over(details_of(was)) returns typed
      and result == typed
  }

  counted = db.own_entry(tx, id).accepted
    else fail calls.invalid("This exposure no longer counts. To bring it back, use “Enter again”.")

  save(edit db, tx, id, exposure_of(counted), change)
}

// For an exposure that was struck, rejected or withdrawn.
export mutation enter_again(
  _staff: Staff,
  edit db: State,
  edit tx: Tx,
  id: EntryId,
  change: Edit<Details>,
) -> Details {
  claim db.keeps_every_score(old db)
  claim if succeeds {
    any secret: EntryId { db.has_taken(old db, id, exposing(secret, result)) }
  }

  saved = db.own_entry(tx, id)
  if saved.accepted is not none { fail calls.invalid("This exposure already counts.") }
  save(edit db, tx, id, exposure_of(saved.wording()), change)
}

fn save(edit db: State, tx: Tx, id: EntryId, was: Exposure, change: Edit<Details>) -> Details {
  details = change.over(details_of(was))
  db.change_entry(tx, id, exposing(was.secret, details))
  details
}

// allow(mass-assignment): what was seen is only compared.
export mutation strike(staff: Staff, edit db: State, edit tx: Tx, seen: Seen<ListedExposure>) {
  claim db.keeps_every_score(old db)
  claim if succeeds { db.has_taken(old db, seen.value.id, none) }

  id = seen.value.id
  seen.check_unchanged(listed(db, staff, id, db.own_entry(tx, id)))
  db.change_entry(tx, id, none)
}
