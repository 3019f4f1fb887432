// How a change that needs a ruling is put to game masters and the organizer.
import server/backend { Staff }
import ../share/calendar { Day }
import ../share/standings { Score }
import ../share/world { Faction, Place }
import ./canon { Overturn, Spot }
import ./entry { Entry, EntryId }
import ./fact { Exposure, Fact }
import ./session { SessionId }
import ./state { State }

pub data Handover {
  place: Place,
  day: Day,
  last_day: Day,
  was: Faction?,
  becomes: Faction?,
  is_secret: Bool,
}

pub data AffectedSession { key id: SessionId, party: Text, title: Text, handovers: List<Handover> }

// The entry that an exposure is about, as it stands now.
pub data Subject { id: EntryId, score: Score, party: Text, why_idle: Text? }

pub fn subject_of(db: State, staff: Staff, exposure: Exposure) -> Subject {
  (id, saved) = (exposure.secret, db.entry(staff, exposure.secret))
  Subject {
    id,
    score: saved.wording().as_score() else panic("only a score can be exposed, and it stays one"),
    party: db.party(id.session.party).name,
    why_idle: exposure.why_idle(saved.accepted),
  }
}

// This is none unless the change is to an exposure.
pub fn subject_of_change(db: State, staff: Staff, was: Fact?, fact: Fact?) -> Subject? {
  subject_of(db, staff, try (fact else was)?.as_exposure())
}

// All that a ruling depends on. `revision` tells a change from the same one that was sent before.
pub data Petition {
  key id: EntryId,
  revision: Int,
  was: Fact?,
  fact: Fact?,
  subject: Subject?,
  affected: List<AffectedSession>,
}

// Whether a card's lines say that a spot would go to this holder. If players could tell, they
// mustn't say that it's secret.
pub spec fn shows(affected: [AffectedSession], spot: Spot, becomes: Faction?) -> Bool {
  any session in affected {
    session.id == spot.session and any it in session.handovers { it.gives(spot, becomes) }
  }
}

spec fn Handover.gives(self, spot: Spot, becomes: Faction?) -> Bool {
  @place == spot.place
    and @day <= spot.day <= @last_day
    and @becomes == becomes
    and (if @is_secret { spot.in_truth })
}

// Whether the organizer has been shown each of these days. Who loses the place isn't compared,
// since an older change that's approved in the same go may have given it to them.
pub fn Petition.foretells(self, overturn: Overturn) -> Bool {
  // The claims and the code both call this, so only this claim would notice a mistake in it.
  claim result == every spot: Spot {
    if overturn.gives(spot, overturn.becomes) { shows(@affected, spot, overturn.becomes) }
  }

  shown = @affected
    .filter(session => session.id == overturn.session_id())
    .flat_map(session => session.handovers)
    .filter(it => {
      (it.place, it.becomes) == (overturn.place, overturn.becomes)
        and (overturn.is_secret or not it.is_secret)
    })

  for day in overturn.day..=overturn.until() {
    invariant every spot: Spot {
      if spot.day < day and overturn.gives(spot, overturn.becomes) {
        shows(@affected, spot, overturn.becomes)
      }
    }

    if not shown.any(it => it.day <= day <= it.last_day) {
      spec missed = Spot {
        session: overturn.session_id(),
        place: overturn.place,
        day,
        in_truth: overturn.is_secret,
      }

      prove overturn.gives(missed, overturn.becomes)
        and not shows(@affected, missed, overturn.becomes)
      return false
    }
  }

  true
}

// The entry's waiting change, with what it would overturn as things stand now.
pub fn petition(db: State, staff: Staff, id: EntryId, saved: Entry) -> Petition? {
  claim if succeeds { (result is none) == (saved.waiting is none) }
  claim if succeeds and result is some(shown) {
    shown.id == id
      and saved.waiting is some(change)
      and shown.fact == change.fact
      and shown.was == saved.accepted
      and shown.revision == saved.history.size
  }

  claim if succeeds and result is some(shown) {
    every after: State {
      if after.counts_as(db, id, shown.fact) {
        every other: SessionId {
          shown.affected.any(it => it.id == other) == after.upsets(db, id, other)
        }
      }
    }
  }

  claim if succeeds and result is some(shown) {
    every after: State {
      if after.counts_as(db, id, shown.fact) {
        every spot: Spot {
          if after.hands_over(db, id.session, spot) {
            shows(shown.affected, spot, after.holder_of(spot))
          }
        }
      }
    }
  }

  fact = (try saved.waiting).fact
  affected = affected_sessions(db, staff, db.preview(staff, id, fact))
  subject = subject_of_change(db, staff, saved.accepted, fact)
  Petition { id, revision: saved.history.size, was: saved.accepted, fact, subject, affected }
}

// In the order of the story.
pub fn affected_sessions(db: State, staff: Staff, overturns: [Overturn]) -> List<AffectedSession> {
  claim if succeeds {
    every id: SessionId { result.any(it => it.id == id) == canon.names(overturns, id) }
  }

  claim if succeeds {
    every spot: Spot, becomes: Faction? {
      shows(result, spot, becomes) == canon.lists(overturns, spot, becomes)
    }
  }

  var by_session = Map<(Int, Int), List<Handover>>()
  in_order = overturns.sorted_by(it => it.day)
  for done, overturn in in_order {
    invariant every id: SessionId {
      by_session.has(id.key()) == canon.names(in_order[..done], id)
    }

    invariant every spot: Spot, becomes: Faction? {
      (by_session.get(spot.session.key()) is some(lines)
          and lines.any(it => it.gives(spot, becomes)))
        == canon.lists(in_order[..done], spot, becomes)
    }

    Overturn { party, session, place, day, was, becomes, is_secret, .. } = overturn
    by_session.get_or_insert((party, session), [])
      .push(Handover { place, day, last_day: overturn.until(), was, becomes, is_secret })
  }

  by_session.map(((party, number), handovers) => {
    id = SessionId { party, number }
    AffectedSession { id, party: db.party(party).name, title: db.title_of(staff, id), handovers }
  })
}
