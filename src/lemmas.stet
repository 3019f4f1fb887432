// What the proofs need to know about the definitions in meaning.stet.
part of state

pub proof fn a_new_campaign_is_sound() {
  claim State {}.parties_exist() and State {}.entries_fit_sessions()
  claim State {}.closings_have_sessions()
}

// `steps` is the campaign after each of any number of changes, every one of which has the proof in
// `State.rules`. While a session stays closed, they can't add up to overturning it.
pub proof fn a_closed_session_stands(steps: [State], id: SessionId, place: Place, day: Day) {
  require steps.size > 0, steps[0].has_settled(id, place, day)
  require every step in steps {
    max(step.scores().size, step.known_scores().size) <= Size.max_items()  // as any real list is
  }

  require every i in 1..steps.size {
    steps[i].keeps_what_was_settled(steps[i - 1])
      and steps[i].has_closed(id)
      and not steps[i].may_unsettle(steps[i - 1], id, day)
  }

  claim steps[steps.size - 1].has_settled(id, place, day)
  claim steps[steps.size - 1].is_held_alike(steps[0], place, day)

  if steps.size > 1 {
    a_closed_session_stands(steps[..steps.size - 1], id, place, day)
  }
}

// A second sitting's entries fall on its own days, so it only reaches the first one's last.
proof fn settled_days_are_kept(before: State, after: State) {
  require before.entries_fit_sessions(), after.keeps_what_was_played(before)
  claim every id: SessionId, place: Place, day: Day {
    if before.has_settled(id, place, day) {
      after.is_held_alike(before, place, day) or after.may_unsettle(before, id, day)
    }
  }

  prove every id: SessionId, place: Place, day: Day {
    if before.has_settled(id, place, day) and not after.may_unsettle(before, id, day) {
      after.is_held_alike(before, place, day)
    }
  } by {
    if before.has_settled(id, place, day) and not after.may_unsettle(before, id, day) {
      settled_day_is_kept(before, after, id, place, day)
    }
  }
}

proof fn settled_day_is_kept(before: State, after: State, id: SessionId, place: Place, day: Day) {
  require before.entries_fit_sessions(), after.keeps_what_was_played(before)
  require before.has_settled(id, place, day), not after.may_unsettle(before, id, day)
  claim after.is_held_alike(before, place, day)

  if before.recorded(id) is some(played) and not after.keeps(before, played) {
    prove every key: (Int, Int, Int) {
      until(before.counted(key), day) == until(after.counted(key), day)
    } by {
      changed = EntryId { session: SessionId { party: key.0, number: key.1 }, number: key.2 }
      prove before.counted(key) == after.counted(key) or after.may_overturn(before, changed, id)
    }

    later_scores_change_no_holder(before, after, place, day)
  }
}

spec fn until(counts: Fact?, day: Day) -> Fact? {
  if counts is some(fact) and fact.day() <= day { fact } else { none }
}

spec fn score_until(counts: Score?, day: Day) -> Score? {
  if counts is some(score) and score.day <= day { score } else { none }
}

proof fn later_scores_change_no_holder(a: State, b: State, place: Place, day: Day) {
  require every key: (Int, Int, Int) { until(a.counted(key), day) == until(b.counted(key), day) }
  claim b.is_held_alike(a, place, day)

  same_true_past(a, b, day)
  same_known_past(a, b, day)
  canon.same_past_gives_same_holder(a.scores(), b.scores(), place, day)
  canon.same_past_gives_same_holder(a.known_scores(), b.known_scores(), place, day)
}

proof fn same_true_past(a: State, b: State, day: Day) {
  require every key: (Int, Int, Int) { until(a.counted(key), day) == until(b.counted(key), day) }
  claim a.scores().filter(it => it.day <= day) == b.scores().filter(it => it.day <= day)

  row_lemmas.same_picks(
    a.entries.entries(),
    b.entries.entries(),
    row => score_in(until(row.1.accepted, day)),
  )
  row_lemmas.pick_then_filter(
    a.entries.entries(),
    row => score_in(row.1.accepted),
    score => score.day <= day,
    row => score_in(until(row.1.accepted, day)),
  )
  row_lemmas.pick_then_filter(
    b.entries.entries(),
    row => score_in(row.1.accepted),
    score => score.day <= day,
    row => score_in(until(row.1.accepted, day)),
  )
}

proof fn same_known_past(a: State, b: State, day: Day) {
  require every key: (Int, Int, Int) { until(a.counted(key), day) == until(b.counted(key), day) }
  claim a.known_scores().filter(it => it.day <= day) == b.known_scores().filter(it => it.day <= day)

  prove every key: (Int, Int, Int) {
    score_until(a.as_known(key), day) == score_until(b.as_known(key), day)
  } by {
    is_known_in_both(a, b, key, day)
    is_known_in_both(b, a, key, day)
  }

  row_lemmas.same_picks(
    a.entries.entries(),
    b.entries.entries(),
    row => score_until(a.as_known(row.0), day),
  )
  row_lemmas.pick_then_filter(
    a.entries.entries(),
    row => a.as_known(row.0),
    score => score.day <= day,
    row => score_until(a.as_known(row.0), day),
  )
  row_lemmas.pick_then_filter(
    b.entries.entries(),
    row => b.as_known(row.0),
    score => score.day <= day,
    row => score_until(a.as_known(row.0), day),
  )
}

// A secret falls on or before its exposures, so nothing later bears on what was known by a day.
proof fn is_known_in_both(a: State, b: State, key: (Int, Int, Int), day: Day) {
  require every other: (Int, Int, Int) {
    until(a.counted(other), day) == until(b.counted(other), day)
  }

  claim if a.as_known(key) is some(known) and known.day <= day {
    b.counted(key) == a.counted(key) and b.as_known(key) is some(also) and also.day <= known.day
  }

  if a.as_known(key) is some(known)
      and known.day <= day
      and score_in(a.counted(key))?.is_secret == true {
    prove a.is_exposed_by(key, known.day)
    prove b.counted(key) == a.counted(key)
    prove b.is_exposed_by(key, known.day)
  }
}

proof fn same_counts_give_same_scores(a: State, b: State) {
  require every key: (Int, Int, Int) { a.counted(key) == b.counted(key) }
  claim a.scores_match(b)

  row_lemmas.same_picks(a.entries.entries(), b.entries.entries(), row => score_in(row.1.accepted))
  same_known_past(a, b, 23_999)
}

// A session that stands after each of two runs of approvals stands after both.
pub proof fn approvals_add_up(first: State, middle: State, last: State, own: SessionId) {
  require middle.has_only_approved(first, own), middle.names_all_upset(first, own)
  require last.has_only_approved(middle, own), last.names_all_upset(middle, own)
  require if middle.recorded(own) is not none {
    max(middle.scores().size, middle.known_scores().size) <= Size.max_items()
  }

  claim last.has_only_approved(first, own) and last.names_all_upset(first, own)
  claim every id: EntryId {
    identical(
      last.approval_since(first, id),
      if last.is_untouched(middle, id) {
        middle.approval_since(first, id)
      } else {
        last.approval_since(middle, id)
      },
    )
  }
}

// What a mutation that adds many entries has to keep true as it goes.
pub spec fn State.has_only_new_entries(self, before: State) -> Bool {
  (if before.entries_fit_sessions() { @entries_fit_sessions() }) and every key: (Int, Int, Int) {
    identical(@entries.row(key), before.entries.row(key))
      or (before.entries.row(key) is none
        and @entries.row(key) is some(added)
        and added.follows(Entry {})
        and @sessions.row((key.0, key.1)) is not none
        and @parties.row(key.0) is not none)
  }
}
