// The changes that wait for the organizer, who approves or rejects each.
import calls { Seen }
import server/backend { Staff, Tx }
import ./account
import ./canon { Spot }
import ./entry { EntryId, Reason }
import ./petitions
import ./petitions { Petition }
import ./state { State }
import ./session { SessionId }

pub data ListedPetition { petition: Petition, author: Text, at: Moment, party: Text, session: Text }

// Oldest first.
export query waiting(staff: Staff, db: State) -> List<ListedPetition> {
  // No change is left waiting where the organizer can't see it. This is only tested, since the
  // prover can't follow a walk over an index.
  tested claim if succeeds {
    every id: EntryId { result.any(it => it.petition.id == id) == db.is_waiting(id) }
  }

  db.waiting_entries(staff).filter_map(((id, saved)) => {
    change = try saved.waiting
    ListedPetition {
      petition: try petitions.petition(db, staff, id, saved),
      author: account.name_of(db, change.author_id),
      at: change.at,
      party: db.party(id.session.party).name,
      session: db.title_of(staff, id.session),
    }
  })
}

export query count(staff: Staff, db: State) -> Int { db.waiting_entries(staff).size }

// allow(mass-assignment): what was seen is only compared.
export mutation rule(
  staff: Staff,
  edit db: State,
  edit tx: Tx,
  seen: Seen<Petition>,
  is_approved: Bool,
  reason: Reason,
) {
  // An approval makes just the change that was shown, and upsets just the sessions that were named.
  spec shown = seen.value
  claim if succeeds and is_approved {
    old db.counted(shown.id.key()) == shown.was and db.counts_as(old db, shown.id, shown.fact)
  }

  claim if succeeds and is_approved {
    every id: SessionId {
      db.upsets(old db, shown.id, id) == shown.affected.any(it => it.id == id)
    }
  }

  // In those, it changes no place's holder on any day, except as the card showed.
  claim if succeeds and is_approved {
    every spot: Spot {
      if db.hands_over(old db, shown.id.session, spot) {
        petitions.shows(shown.affected, spot, db.holder_of(spot))
      }
    }
  }

  claim if not is_approved { db.scores_match(old db) }

  // A rejection closes just the sessions that were named, and an approval closes none.
  claim if succeeds {
    every id: SessionId {
      db.has_closed(id)
        == (old db.has_closed(id) or (not is_approved and shown.affected.any(it => it.id == id)))
    }
  }

  state.check_organizer(tx)
  check_as_seen(db, staff, seen)
  db.rule_on(tx, seen.value.id, is_approved, reason)
}

// `left_waiting` counts the changes that weren't approved because they're no longer as shown.
pub data Tally { approved: Int, left_waiting: Int }

// allow(mass-assignment): what was seen is only compared.
export mutation approve_all(
  staff: Staff,
  edit db: State,
  edit tx: Tx,
  session: SessionId,
  seen: Seen<List<Petition>>,
  reason: Reason,
) -> Tally {
  // Each entry is as it was, unless it's this session's and its waiting change has had one ruling.
  claim if succeeds { db.has_only_approved(old db, session) }

  // That change was shown, as was each handover in its ruling, and the rulings name all that's
  // upset.
  claim if succeeds { approves_only_as_shown(old db, db, seen.value, reason) }
  claim if succeeds { db.names_all_upset(old db, session) }

  // However the approvals combine, no place ends with a holder that no approved card showed.
  claim if succeeds { hands_over_only_as_shown(old db, db, session, seen.value) }

  // None of the group is left waiting unless the reply says so.
  claim if succeeds and result.left_waiting == 0 {
    every card in seen.value {
      if card.id.session == session and old db.waiting_at(card.id, card.revision) is not none {
        db.approval_since(old db, card.id) is not none
      }
    }
  }

  state.check_organizer(tx)
  pending = still_waiting(db, staff, session, seen.value)
  as_seen = pending.filter(it => petitions.petition(db, staff, it.id, db.entry(staff, it.id)) == it)
  prove every it in as_seen {
    seen.value.has(it)
      and it.id.session == session
      and db.waiting_at(it.id, it.revision) is some(change)
      and change.fact == it.fact
      and it.was == db.counted(it.id.key())
  }

  prove if as_seen.size == pending.size {
    every it in pending { as_seen.has(it) }
  }

  var approved = 0
  for done, shown in as_seen {
    invariant approved <= done
    invariant if approved == done {
      every it in as_seen[..done] { db.approval_since(old db, it.id) is not none }
    }

    invariant db.has_only_approved(old db, session) and db.names_all_upset(old db, session)
    invariant approves_only_as_shown(old db, db, seen.value, reason)
    invariant hands_over_only_as_shown(old db, db, session, seen.value)

    // Each card showed its change alone, and together with the older ones it may do more.
    if not db.preview(staff, shown.id, shown.fact).all(it => shown.foretells(it)) { continue }
    spec so_far = db
    db.rule_on(tx, shown.id, true, reason)
    prove shown.id.session == session and so_far.is_untouched(old db, shown.id)
    proof state.approvals_add_up(old db, so_far, db, session)
    prove db.approval_since(old db, shown.id) is some(ruling)
      and ruling.at_stake.all(it => shown.foretells(it))
    approved += 1
  }

  Tally { approved, left_waiting: pending.size - approved }
}

spec fn approves_only_as_shown(
  before: State,
  after: State,
  cards: [Petition],
  reason: Reason,
) -> Bool {
  every id: EntryId {
    if after.approval_since(before, id) is some(ruling) {
      ruling.reason == reason and any card in cards {
        card.id == id
          and before.waiting_at(id, card.revision) is not none
          and (card.was, card.fact) == (before.counted(id.key()), after.counted(id.key()))
          and every it in ruling.at_stake { card.foretells(it) }
      }
    }
  }
}

spec fn hands_over_only_as_shown(
  before: State,
  after: State,
  own: SessionId,
  cards: [Petition],
) -> Bool {
  every spot: Spot {
    if after.hands_over(before, own, spot) {
      any card in cards {
        after.approval_since(before, card.id) is not none
          and petitions.shows(card.affected, spot, after.holder_of(spot))
      }
    }
  }
}

// Those of `shown` that were made in this session and haven't been settled since, oldest first.
fn still_waiting(db: State, staff: Staff, session: SessionId, shown: [Petition]) -> List<Petition> {
  claim every it in result {
    shown.has(it) and it.id.session == session and db.waiting_at(it.id, it.revision) is not none
  }

  claim every card in shown {
    if card.id.session == session and db.waiting_at(card.id, card.revision) is not none {
      result.any(it => it.id == card.id)
    }
  }

  found = db.entries_in(staff, session).filter_map(((id, saved)) => {
    change = try saved.waiting
    (change.at, copy try shown.first_where(it => it.id == id and it.revision == saved.history.size))
  })

  found.sorted_by(it => it.0).map(it => it.1)
}

// allow(mass-assignment): what was seen is only compared.
export mutation withdraw(staff: Staff, edit db: State, edit tx: Tx, seen: Seen<Petition>) {
  _ = db.own_entry(tx, seen.value.id)
  check_as_seen(db, staff, seen)
  db.withdraw(tx, seen.value.id)
}

fn check_as_seen(db: State, staff: Staff, seen: Seen<Petition>) {
  id = seen.value.id
  current =
    petitions.petition(db, staff, id, db.entry(staff, id)) else fail state.no_longer_waiting()
  seen.check_unchanged(
    current,
    message: "This change, or what it would overturn, isn't as it was. Please look again.",
  )
}
