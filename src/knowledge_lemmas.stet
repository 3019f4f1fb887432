// Proofs about exposures, and about what players know.
part of state

// ## What an exposure can't do

// The scores that are protected "as players knew" are the ones that they're sent.
pub proof fn players_are_sent_the_known_scores(db: State, party: Int) {
  claim db.lines_known(party).map(line => line.score)
    == db.known_scores().filter(it => db.has_played_to(party, it.day))

  rows = db.entries.entries()
  row_lemmas.pick_then_map(
    rows,
    row => db.line_known(row.0, party),
    line => line.score,
    row => db.line_known(row.0, party)?.score,
  )
  row_lemmas.pick_then_filter(
    rows,
    row => db.as_known(row.0),
    it => db.has_played_to(party, it.day),
    row => db.line_known(row.0, party)?.score,
  )
}

// `counts_as` is what each change to an exposure claims, and each approval of one.
pub proof fn an_exposure_changes_no_truth_and_no_earlier_day(
  before: State,
  after: State,
  id: EntryId,
  fact: Fact?,
  day: Day,
) {
  spec was = before.counted(id.key())

  require after.counts_as(before, id, fact)
  require was is not some(:score(_)), fact is not some(:score(_))

  claim after.scores() == before.scores()
  claim if until(was, day) is none and until(fact, day) is none {
    after.known_scores().filter(it => it.day <= day)
      == before.known_scores().filter(it => it.day <= day)
  }

  row_lemmas.same_picks(
    after.entries.entries(),
    before.entries.entries(),
    row => score_in(row.1.accepted),
  )
  if until(was, day) is none and until(fact, day) is none { same_known_past(after, before, day) }
}

// However many exposures there are, players never count a gain or a loss more often than it
// happened.
pub proof fn nothing_counts_twice(db: State, deed: Score) {
  claim db.known_scores().count(it => is_same_deed(it, deed))
    <= db.scores().count(it => is_same_deed(it, deed))

  row_lemmas.picks_no_more(
    db.entries.entries(),
    row => db.as_known(row.0),
    row => score_in(row.1.accepted),
    it => is_same_deed(it, deed),
  )
}

spec fn is_same_deed(a: Score, b: Score) -> Bool {
  (a.faction, a.points, a.place, a.note) == (b.faction, b.points, b.place, b.note)
}

// ## The code's lines are those that are meant

proof fn line_is_as_meant(
  db: State,
  row: ((Int, Int, Int), Entry),
  exposures: [(SessionId, Exposure)],
) {
  require db.entries.row(row.0) == row.1, db.entries.entries().size <= Size.max_items()
  require exposures.size <= Size.max_items(),
    exposures == db.entries.entries().filter_map(exposure_in)
  claim line_in(row, exposures) == db.line_of(row.0)

  if score_in(row.1.accepted) is some(score) and score.is_secret {
    row_lemmas.pick_twice(
      db.entries.entries(),
      exposure_in,
      it => knowledge.telling(it, EntryId(row.0), score),
      other => telling_of(other, row.0, db.counted(row.0)),
    )
    prove knowledge.tellings(exposures, EntryId(row.0), score) == db.tellings(row.0)
  } else {
    prove db.tellings(row.0).is_empty()
  }
}

proof fn line_is_known_as_meant(db: State, key: (Int, Int, Int)) {
  require db.entries.entries().size <= Size.max_items()
  claim db.line_of(key)?.as_known() == db.as_known(key)
  claim if db.line_of(key) is some(line) { line.tellings == db.tellings(key) }

  prove db.tellings(key).size <= Size.max_items()
}

proof fn lines_give_the_board(db: State) {
  require db.entries.entries().size <= Size.max_items()
  claim db.lines().map(line => line.score) == db.scores()
  claim db.lines().filter_map(line => line.as_known()) == db.known_scores()

  rows = db.entries.entries()
  row_lemmas.pick_then_map(
    rows,
    row => db.line_of(row.0),
    line => line.score,
    row => score_in(row.1.accepted),
  )
  prove every row in rows { db.line_of(row.0)?.as_known() == db.as_known(row.0) } by {
    line_is_known_as_meant(db, row.0)
  }

  row_lemmas.pick_twice(
    rows,
    row => db.line_of(row.0),
    line => line.as_known(),
    row => db.as_known(row.0),
  )
}

proof fn lines_give_what_is_known(db: State, party: Int, today: Day) {
  require db.entries.entries().size <= Size.max_items(), db.is_date_of(party, today)
  claim db.lines().filter_map(line => line.known_by(today)) == db.lines_known(party)

  rows = db.entries.entries()
  prove every day: Day { db.has_played_to(party, day) == (day <= today) }
  prove every row in rows {
    db.line_of(row.0)?.known_by(today) == db.line_known(row.0, party)
  } by {
    line_is_known_as_meant(db, row.0)
    prove db.tellings(row.0).filter(it => it.day <= today) == db.tellings_known(row.0, party)
  }

  row_lemmas.pick_twice(
    rows,
    row => db.line_of(row.0),
    line => line.known_by(today),
    row => db.line_known(row.0, party),
  )
}

proof fn lines_have_parties(db: State, party: Int?) {
  require db.parties_exist()
  claim db.lines_known(party).all(line => db.has_parties_of(line))

  prove every key: (Int, Int, Int) {
    every it in db.tellings(key) { db.parties.has(it.session.party) }
  }

  prove every key: (Int, Int, Int) {
    if db.line_of(key) is some(line) { db.has_parties_of(line) }
  }

  prove every key: (Int, Int, Int), own: Int {
    if db.line_known(key, own) is some(line) { db.has_parties_of(line) }
  }
}

// ## What players can't tell

pub proof fn same_sessions_are_known(a: State, b: State, party: Int) {
  require a.agrees_for(b, party)
  claim a.sessions_played(party) == b.sessions_played(party)
  claim every day: Day { a.is_date_of(party, day) == b.is_date_of(party, day) }

  row_lemmas.same_picks(a.sessions.entries(), b.sessions.entries(), row => session_of(row, party))
}

// Only the entry `changed` may differ, and the party knows of it in neither campaign.
spec fn differ_unseen(a: State, b: State, changed: (Int, Int, Int), party: Int) -> Bool {
  identical(a.sessions, b.sessions)
    and a.is_hidden(party, changed)
    and b.is_hidden(party, changed)
    and every key: (Int, Int, Int) { key == changed or a.counted(key) == b.counted(key) }
}

proof fn same_lines_are_known(a: State, b: State, changed: (Int, Int, Int), party: Int) {
  require differ_unseen(a, b, changed, party)
  claim a.lines_known(party) == b.lines_known(party)

  prove every key: (Int, Int, Int) { a.line_known(key, party) == b.line_known(key, party) } by {
    same_line_is_known(a, b, changed, key, party)
  }

  row_lemmas.same_picks(a.entries.entries(), b.entries.entries(), row => a.line_known(row.0, party))
  row_lemmas.same_results(
    b.entries.entries(),
    row => a.line_known(row.0, party),
    row => b.line_known(row.0, party),
  )
}

proof fn same_line_is_known(
  a: State,
  b: State,
  changed: (Int, Int, Int),
  key: (Int, Int, Int),
  party: Int,
) {
  require differ_unseen(a, b, changed, party)
  claim a.line_known(key, party) == b.line_known(key, party)

  if key == changed {
    prove a.line_known(key, party) is none
    prove b.line_known(key, party) is none
    return
  }

  same_tellings_are_known(a, b, changed, key, party)
  prove every day: Day {
    if a.has_played_to(party, day) { a.is_exposed_by(key, day) == b.is_exposed_by(key, day) }
  }

  prove if a.as_known(key) is some(known) and a.has_played_to(party, known.day) {
    b.as_known(key) == known
  }

  prove if b.as_known(key) is some(known) and a.has_played_to(party, known.day) {
    a.as_known(key) == known
  }
}

proof fn same_tellings_are_known(
  a: State,
  b: State,
  changed: (Int, Int, Int),
  key: (Int, Int, Int),
  party: Int,
) {
  require differ_unseen(a, b, changed, party), key != changed
  claim a.tellings_known(key, party) == b.tellings_known(key, party)

  tellings_are_picked(a, a, key, party)
  tellings_are_picked(b, a, key, party)
  row_lemmas.same_picks(
    a.entries.entries(),
    b.entries.entries(),
    row => a.telling_known(row, key, party),
  )
}

proof fn tellings_are_picked(db: State, like: State, key: (Int, Int, Int), party: Int) {
  require identical(db.sessions, like.sessions), db.counted(key) == like.counted(key)
  claim db.tellings_known(key, party)
    == db.entries.entries().filter_map(row => like.telling_known(row, key, party))

  row_lemmas.pick_then_filter(
    db.entries.entries(),
    row => telling_of(row, key, db.counted(key)),
    it => db.has_played_to(party, it.day),
    row => like.telling_known(row, key, party),
  )
}

spec fn State.telling_known(
  self,
  row: ((Int, Int, Int), Entry),
  key: (Int, Int, Int),
  party: Int,
) -> Telling? {
  telling = try telling_of(row, key, @counted(key))
  if @has_played_to(party, telling.day) { telling } else { none }
}

// This keeps `looks_like` from asking for too much: an entry or an exposure can change in any way
// at all, as long as players may know neither what it counted as nor what it counts as now.
pub fn hidden_entry_makes_no_difference(
  edit db: State,
  player_id: Str,
  key: (Int, Int, Int),
  saved: Entry,
) -> ProofOnly<Bool> {
  claim result

  db.entries.put(key, saved)
  spec is_unseen = if db.seats.row(player_id) is some(party) {
    old db.is_hidden(party, key) and db.is_hidden(party, key)
  }

  proof if is_unseen and db.seats.row(player_id) is some(party) {
    same_lines_are_known(db, old db, key, party)
  }

  proof_only(if is_unseen { db.looks_like(old db, player_id) })
}

// A secret is hidden until the party reaches a day on which it's exposed, and so is the exposure.
spec fn State.is_hidden(self, party: Int, key: (Int, Int, Int)) -> Bool {
  match @counted(key) {
    some(:score(score)) if score.is_secret => every day: Day {
      not (@is_exposed_by(key, day) and @has_played_to(party, day))
    }
    some(:score(score)) => not @has_played_to(party, score.day)
    some(:exposure(it)) => not (@would_have_effect(it) and @has_played_to(party, it.day))
    none => true
  }
}
