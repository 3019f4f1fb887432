// What the proofs need to know about the definitions in meaning.stet.
part of state

pub proof fn a_new_campaign_is_sound() {
  claim State {}.parties_exist() and State {}.entries_fit_sessions()
  claim State {}.closings_have_sessions()
}

// `steps` is the campaign after each of any number of changes, every one of which has the proof in
// `State.rules`. While a session stays closed, they can't add up to overturning it.
pub proof fn a_closed_session_stands(steps: [State], id: SessionId, place: Place, day: Day) {
  require steps.size > 0, steps[0].has_settled(id, place, day)
  require every step in steps { step.scores().size <= Size.max_items() }  // as any real list is
  require every i in 1..steps.size {
    steps[i].keeps_what_was_settled(steps[i - 1])
      and steps[i].has_closed(id)
      and not steps[i].may_unsettle(steps[i - 1], id, day)
  }

  claim steps[steps.size - 1].has_settled(id, place, day)
  claim steps[steps.size - 1].is_held_alike(steps[0], place, day)

  if steps.size > 1 {
    a_closed_session_stands(steps[..steps.size - 1], id, place, day)
  }
}

// A second sitting's entries fall on its own days, so it only reaches the first one's last.
proof fn settled_days_are_kept(before: State, after: State) {
  require before.entries_fit_sessions(), after.keeps_what_was_played(before)
  claim every id: SessionId, place: Place, day: Day {
    if before.has_settled(id, place, day) {
      after.is_held_alike(before, place, day) or after.may_unsettle(before, id, day)
    }
  }

  prove every id: SessionId, place: Place, day: Day {
    if before.has_settled(id, place, day) and not after.may_unsettle(before, id, day) {
      after.is_held_alike(before, place, day)
    }
  } by {
    if before.has_settled(id, place, day) and not after.may_unsettle(before, id, day) {
      settled_day_is_kept(before, after, id, place, day)
    }
  }
}

proof fn settled_day_is_kept(before: State, after: State, id: SessionId, place: Place, day: Day) {
  require before.entries_fit_sessions(), after.keeps_what_was_played(before)
  require before.has_settled(id, place, day), not after.may_unsettle(before, id, day)
  claim after.is_held_alike(before, place, day)

  if before.recorded(id) is some(played) and not after.keeps(before, played) {
    prove every key: (Int, Int, Int) {
      until(before.counted(key), day) == until(after.counted(key), day)
    } by {
      changed = EntryId { session: SessionId { party: key.0, number: key.1 }, number: key.2 }
      prove before.counted(key) == after.counted(key) or after.may_overturn(before, changed, id)
    }

    later_scores_change_no_holder(before, after, place, day)
  }
}

spec fn until(counts: Fact?, day: Day) -> Fact? {
  if counts is some(fact) and fact.day() <= day { fact } else { none }
}

proof fn later_scores_change_no_holder(a: State, b: State, place: Place, day: Day) {
  require every key: (Int, Int, Int) { until(a.counted(key), day) == until(b.counted(key), day) }
  claim b.is_held_alike(a, place, day)

  row_lemmas.same_picks(
    a.entries.entries(),
    b.entries.entries(),
    row => score_in(until(row.1.accepted, day)),
  )
  row_lemmas.pick_then_filter(
    a.entries.entries(),
    row => score_in(row.1.accepted),
    score => score.day <= day,
    row => score_in(until(row.1.accepted, day)),
  )
  row_lemmas.pick_then_filter(
    b.entries.entries(),
    row => score_in(row.1.accepted),
    score => score.day <= day,
    row => score_in(until(row.1.accepted, day)),
  )
  canon.same_past_gives_same_holder(a.scores(), b.scores(), place, day)
}

proof fn same_counts_give_same_scores(a: State, b: State) {
  require every key: (Int, Int, Int) { a.counted(key) == b.counted(key) }
  claim a.scores_match(b)

  row_lemmas.same_picks(a.entries.entries(), b.entries.entries(), row => score_in(row.1.accepted))
}

pub proof fn same_sessions_are_known(a: State, b: State, party: Int) {
  require a.agrees_for(b, party)
  claim a.sessions_played(party) == b.sessions_played(party)
  claim every day: Day { a.is_date_of(party, day) == b.is_date_of(party, day) }

  row_lemmas.same_picks(a.sessions.entries(), b.sessions.entries(), row => session_of(row, party))
}

proof fn same_lines_are_known(a: State, b: State, party: Int) {
  require every key: (Int, Int, Int) { a.line_known(key, party) == b.line_known(key, party) }
  claim a.lines_known(party) == b.lines_known(party)

  row_lemmas.same_picks(a.entries.entries(), b.entries.entries(), row => a.line_known(row.0, party))
}

// This keeps `looks_like` from asking for too much: an entry can change in any way at all, as long
// as players may know neither what it counted as nor what it counts as now.
pub fn hidden_entry_makes_no_difference(
  edit db: State,
  player_id: Str,
  key: (Int, Int, Int),
  saved: Entry,
) -> ProofOnly<Bool> {
  claim result

  spec was_hidden = db.is_hidden(player_id, db.counted(key))
  db.entries.put(key, saved)
  proof if was_hidden
      and db.is_hidden(player_id, db.counted(key))
      and db.seats.row(player_id) is some(party) {
    same_lines_are_known(db, old db, party)
  }

  proof_only(
    if was_hidden and db.is_hidden(player_id, db.counted(key)) { db.looks_like(old db, player_id) }
  )
}

spec fn State.is_hidden(self, player_id: Str, counts: Fact?) -> Bool {
  if score_in(counts) is some(score) { score.is_secret or not @has_reached(player_id, score.day) }
}

// What a mutation that adds many entries has to keep true as it goes.
pub spec fn State.has_only_new_entries(self, before: State) -> Bool {
  (if before.entries_fit_sessions() { @entries_fit_sessions() }) and every key: (Int, Int, Int) {
    identical(@entries.row(key), before.entries.row(key))
      or (before.entries.row(key) is none
        and @entries.row(key) is some(added)
        and added.follows(Entry {})
        and @sessions.row((key.0, key.1)) is not none
        and @parties.row(key.0) is not none)
  }
}
