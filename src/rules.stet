// The rules that every change has to follow, whichever mutation, job or sign-up made it. If one is
// broken, nothing is saved. Those with a `proved require` are also proved for every mutation.
// state.tests breaks each of them on purpose.
part of state

pub State is saved_state.Stored {
  keeps_members = true
  keeps_jobs = true
  staff_role = Role.game_master.rank()  // The lowest rank for an export that takes `Staff`.

  fn rules(before: State, after: State, edit tx: saved_state.Tx) {
    // A new table won't compile until it's listed here.
    State { names, parties, seats, sessions, closings, entries } = after
    is_organizer = roles.is_at_least(tx.role, :organizer)

    own_name = roles.is_at_least(tx.role, :game_master)
      or names.all_changes(before.names, (id, _, _) => id == tx.user_id)
    tx.guard_rule("only game masters can set someone else's name", own_name)

    parties_by_organizer =
      parties.all_changes(before.parties, (_, _, party) => is_organizer and party is not none)
    kept_parties_by_organizer =
      tx.keeps_rule("only the organizer sets up parties, and none is removed", parties_by_organizer)
    proved require kept_parties_by_organizer

    own_seats = seats.all_changes(before.seats, (_, left, joined) => {
      after.may_change_seat(tx, left) and after.may_change_seat(tx, joined)
    })

    kept_own_seats =
      tx.keeps_rule("only the organizer or a party's game master changes its seats", own_seats)
    proved require kept_own_seats

    own_sessions = sessions.all_changes(
      before.sessions,
      ((party, _), _, _) => after.may_amend(tx.user_id, tx.role, party),
    )
    kept_own_sessions =
      tx.keeps_rule("only a party's game master changes its sessions", own_sessions)
    proved require kept_own_sessions

    closed_are_fixed = sessions.all_changes(before.sessions, ((party, number), was, now) => {
      played = was else return true
      not before.is_closed(SessionId { party, number })
        or (now is some(amended) and amended.has_days_of(played) and amended.has_places_of(played))
    })

    kept_closed_are_fixed =
      tx.keeps_rule("a closed session keeps its days and its places", closed_are_fixed)
    proved require kept_closed_are_fixed

    stay_closed = closings.all_changes(before.closings, (_, was, now) => {
      is_organizer or was?.is_closed != true or now?.is_closed == true
    })

    kept_stay_closed = tx.keeps_rule("only the organizer reopens a session", stay_closed)
    proved require kept_stay_closed

    own_entries = entries.all_changes(before.entries, ((party, _, _), was, now) => {
      if new_outcome(was, now) is some(:ruled(_)) {
        is_organizer
      } else {
        after.may_amend(tx.user_id, tx.role, party)
      }
    })

    kept_own_entries = tx.keeps_rule(
      "only a party's game master changes its entries, and only the organizer rules",
      own_entries,
    )
    proved require kept_own_entries

    honest_history = entries.all_changes(before.entries, (_, was, now) => {
      now is some(changed) and changed.follows(was else Entry {})
    })

    kept_honest_history = tx.keeps_rule(
      "an entry counts as its history says, and that's never rewritten",
      honest_history,
    )
    proved require kept_honest_history

    // A change that was already waiting was tested when it began to.
    same_subject = entries.all_changes(before.entries, (_, was, now) => {
      (earlier, changed) = (was else return true, now else return true)
      asked = if changed.waiting is some(change) { change.fact } else { changed.accepted }
      earlier.waiting is not none or earlier.may_become(asked else return true)
    })

    kept_same_subject =
      tx.keeps_rule("a score stays a score, and an exposure keeps its secret", same_subject)
    proved require kept_same_subject

    // This compares the two boards as they really are, so it also catches several entries that only
    // overturn a session together.
    canon_is_kept = entries.all_changes(before.entries, (key, was, now) => {
      new_outcome(was, now) is not some(:recorded)
        or after.keeps_canon(before, EntryId(key).session)
    })

    kept_canon =
      tx.keeps_rule("nothing that's been played is overturned without a ruling", canon_is_kept)
    proved require kept_canon

    // These are the rules as meaning.stet has them, without the helpers that the guards use.
    if not tx.skips_proof {
      proved require if before.parties_exist() { after.parties_exist() }
      proved require if before.closings_have_sessions() { after.closings_have_sessions() }
      proved require if before.entries_fit_sessions() { after.entries_fit_sessions() }
      proved require if before.entries_fit_sessions() { after.keeps_what_was_played(before) }
      proof if before.entries_fit_sessions() and after.keeps_what_was_played(before) {
        settled_days_are_kept(before, after)
      }

      proved require if before.entries_fit_sessions() { after.keeps_what_was_settled(before) }
    }
  }

  // This is also tested on the rows that a release starts with.
  fn invariants(before: State, after: State, edit checks: saved_state.Checks) {
    entries_fit = after.entries.all_changes(before.entries, ((party, number, _), _, changed) => {
      saved = changed else return true
      after.sessions.get((party, number)) is some(session) and saved.fact_outside(session) is none
    })

    sessions_fit = after.sessions.all_changes(before.sessions, ((party, number), _, changed) => {
      id = SessionId { party, number }
      session = changed else return after.entries_of(id).is_empty()
      after.fact_left_out(id, session) is none
    })

    checks.guard_rule(
      "every entry falls on one of its session's days",
      entries_fit and sessions_fit,
    )

    seats_have_parties = after.seats.all_changes(before.seats, (_, _, seat) => {
      party = seat else return true
      after.parties.has(party)
    })

    entries_have_parties =
      after.entries.all_changes(before.entries, ((party, _, _), _, _) => after.parties.has(party))
    parties_stay = after.parties.all_changes(before.parties, (_, _, party) => party is not none)
    checks.guard_rule(
      "every seat and entry has a party",
      seats_have_parties and entries_have_parties and parties_stay,
    )

    // The guards miss nothing, whether in a change or in the rows that a release starts with.
    proved require if before.parties_exist() and checks.have_passed() { after.parties_exist() }
    proved require if before.entries_fit_sessions() and checks.have_passed() {
      after.entries_fit_sessions()
    }
  }
}

fn State.may_change_seat(self, tx: saved_state.Tx, seat: Int?) -> Bool {
  party = seat else return true
  @may_seat(tx.user_id, tx.role, party)
}

// How the change that this transaction settled came out, if it settled one.
fn new_outcome(was: Entry?, now: Entry?) -> Outcome? {
  history = (try now).history
  if history.size > (was?.history.size else 0) { history.last()?.outcome } else { none }
}

fn State.keeps_canon(self, before: State, id: SessionId) -> Bool {
  protected = before.protected_from(id)
  canon.overturned(before.board(), @board(), protected).is_empty()
}
