// The rules in terms of the saved rows, for the claims to use. None of this runs, and it's kept
// apart from the code that it judges, so that one slip can't change both.
part of state

// ## What counts

// What an entry counts as.
pub spec fn State.counted(self, key: (Int, Int, Int)) -> Fact? { @entries.row(key)?.accepted }

// Each score that counts, once.
pub spec fn State.scores(self) -> [Score] {
  @entries.entries().filter_map(row => score_in(row.1.accepted))
}

pub spec fn score_in(counts: Fact?) -> Score? {
  if counts is some(:score(score)) { score } else { none }
}

// Whether one entry counts as `fact`, and every other as it did `before`.
pub spec fn State.counts_as(self, before: State, id: EntryId, fact: Fact?) -> Bool {
  every key: (Int, Int, Int) {
    @counted(key) == if key == id.key() { fact } else { before.counted(key) }
  }
}

// Whether only exposures may have changed.
pub spec fn State.keeps_every_score(self, before: State) -> Bool {
  every key: (Int, Int, Int) { score_in(@counted(key)) == score_in(before.counted(key)) }
}

pub spec fn State.is_unused(self, id: EntryId) -> Bool { @entries.row(id.key()) is none }

pub spec fn State.is_waiting(self, id: EntryId) -> Bool {
  @entries.row(id.key())?.waiting is not none
}

// Whether just what a game master asked for now counts, or else waits and has changed nothing.
pub spec fn State.has_taken(self, before: State, id: EntryId, asked: Fact?) -> Bool {
  if @entries.row(id.key())?.waiting is some(change) {
    change.fact == asked and @counts_as(before, id, before.counted(id.key()))
  } else {
    @counts_as(before, id, asked)
  }
}

// ## Exposures

pub spec fn State.would_have_effect(self, exposure: Exposure) -> Bool {
  has_effect(exposure, @counted(exposure.secret.key()))
}

spec fn has_effect(exposure: Exposure, counts: Fact?) -> Bool {
  counts is some(:score(score)) and score.is_secret and score.day <= exposure.day
}

// Whether the entry at `key` is an exposure that has effect on the entry `secret`, on this day.
spec fn State.exposes(self, key: (Int, Int, Int), secret: (Int, Int, Int), day: Day) -> Bool {
  @counted(key) is some(:exposure(exposure))
    and exposure.secret.key() == secret
    and exposure.day == day
    and @would_have_effect(exposure)
}

// Whether an entry has been exposed on or before this day.
spec fn State.is_exposed_by(self, secret: (Int, Int, Int), day: Day) -> Bool {
  any other: (Int, Int, Int), exposed_on: Day {
    exposed_on <= day and @exposes(other, secret, exposed_on)
  }
}

// Each exposure that has effect on an entry, once.
spec fn State.tellings(self, secret: (Int, Int, Int)) -> [Telling] {
  opaque

  claim every it in result {
    any key: (Int, Int, Int) { @exposes(key, secret, it.day) and key.0 == it.session.party }
  }

  claim every key: (Int, Int, Int), day: Day {
    if @exposes(key, secret, day) { result.any(it => it.day == day) }
  }

  counts = @counted(secret)
  @entries.entries().filter_map(row => telling_of(row, secret, counts))
}

spec fn telling_of(
  row: ((Int, Int, Int), Entry),
  secret: (Int, Int, Int),
  counts: Fact?,
) -> Telling? {
  some(:exposure(exposure)) = row.1.accepted else return none
  if exposure.secret.key() != secret or not has_effect(exposure, counts) { return none }
  session = SessionId { party: row.0.0, number: row.0.1 }
  Telling { session, day: exposure.day, account: exposure.account }
}

spec fn earliest(tellings: [Telling]) -> Day? {
  claim (result is none) == tellings.is_empty()
  claim if result is some(day) {
    tellings.any(it => it.day == day) and every it in tellings { day <= it.day }
  }

  day = (try tellings.last()).day
  if earliest(tellings[..tellings.size - 1]) is some(other) and other < day { other } else { day }
}

// What an entry adds to the standings as players know them. A secret counts from its earliest
// exposure.
spec fn State.as_known(self, key: (Int, Int, Int)) -> Score? {
  // So players count it on just the days by which it has come out, whichever exposure came first.
  claim if score_in(@counted(key)) is some(score) and score.is_secret {
    every day: Day {
      (result is some(known) and known.day <= day) == @is_exposed_by(key, day)
    }
  }

  score = try score_in(@counted(key))
  if not score.is_secret { return score }
  Score { ..score, day: try earliest(@tellings(key)), is_secret: false }
}

// Each score that players come to know, once.
pub spec fn State.known_scores(self) -> [Score] {
  opaque

  @entries.entries().filter_map(row => @as_known(row.0))
}

spec fn State.has_board(self, board: Board) -> Bool {
  board.truth == @scores() and board.known == @known_scores()
}

pub spec fn State.scores_match(self, other: State) -> Bool {
  @scores() == other.scores() and @known_scores() == other.known_scores()
}

// ## What a reader may know
// `party` is the one through whose players' eyes they look, or none if they see everything.

pub spec fn State.viewpoint(self, user: User, as_party: Int?) -> Int? {
  if user.role >= 1 { as_party } else { @seats.row(user.id) }
}

// Whether a party has played as far as this day.
spec fn State.has_played_to(self, party: Int, day: Day) -> Bool {
  day == 0 or any number: Int {
    @sessions.row((party, number)) is some(session) and day <= session.last_day
  }
}

// Whether this is the furthest day that a party has played.
pub spec fn State.is_date_of(self, party: Int, day: Day) -> Bool {
  @has_played_to(party, day) and every number: Int {
    if @sessions.row((party, number)) is some(session) { session.last_day <= day }
  }
}

// Each accepted entry that the reader may know, once.
pub spec fn State.lines_known(self, party: Int?) -> [Line] {
  own = party else return @lines()
  @entries.entries().filter_map(row => @line_known(row.0, own))
}

spec fn State.lines(self) -> [Line] { @entries.entries().filter_map(row => @line_of(row.0)) }

spec fn State.line_of(self, key: (Int, Int, Int)) -> Line? {
  score = try score_in(@counted(key))
  line_for(key, score, score.day, @tellings(key))
}

spec fn State.line_known(self, key: (Int, Int, Int), party: Int) -> Line? {
  (score, known) = (try score_in(@counted(key)), try @as_known(key))
  if not @has_played_to(party, known.day) { return none }
  line_for(key, known, score.day, @tellings_known(key, party))
}

spec fn State.tellings_known(self, key: (Int, Int, Int), party: Int) -> [Telling] {
  @tellings(key).filter(it => @has_played_to(party, it.day))
}

spec fn line_for(
  key: (Int, Int, Int),
  score: Score,
  happened_on: Day,
  tellings: [Telling],
) -> Line {
  session = SessionId { party: key.0, number: key.1 }
  if tellings.size > Size.max_items() {
    return Line { session, score, happened_on, tellings: [] }  // No real list is so long.
  }

  Line { session, score, happened_on, tellings }
}

// Each of a party's sessions, once.
pub spec fn State.sessions_played(self, party: Int) -> [(SessionId, Session)] {
  @sessions.entries().filter_map(row => session_of(row, party))
}

spec fn session_of(row: ((Int, Int), Session), party: Int) -> (SessionId, Session)? {
  if row.0.0 == party { (SessionId { party, number: row.0.1 }, row.1) } else { none }
}

// Whether two campaigns agree on all that a player may know. They may differ in any secret or later
// entry, in whatever is waiting, in every history, in which sessions are closed, and in other
// parties' sessions and seats.
pub spec fn State.looks_like(self, other: State, player_id: Str) -> Bool {
  identical(@names, other.names)
    and identical(@parties, other.parties)
    and @seats.row(player_id) == other.seats.row(player_id)
    and if @seats.row(player_id) is some(party) { @agrees_for(other, party) }
}

// This doesn't compare the entries' numbers, since a gap in those would count the secrets.
pub spec fn State.agrees_for(self, other: State, party: Int) -> Bool {
  @lines_known(party) == other.lines_known(party) and every number: Int {
    @sessions.row((party, number)) == other.sessions.row((party, number))
  }
}

// ## What has been played

pub spec fn State.recorded(self, id: SessionId) -> Session? { @sessions.row(id.key()) }

// Whether one session is recorded as `session`, and every other as it was `before`.
pub spec fn State.records_as(self, before: State, id: SessionId, session: Session?) -> Bool {
  every other: SessionId {
    @recorded(other) == if other == id { session } else { before.recorded(other) }
  }
}

// Whether a session stands as it was played, both in truth and as players knew.
spec fn State.keeps(self, before: State, played: Session) -> Bool {
  canon.stands(before.scores(), @scores(), played)
    and canon.stands(before.known_scores(), @known_scores(), played)
}

// The same, for one place on one day.
spec fn State.is_held_alike(self, before: State, place: Place, day: Day) -> Bool {
  canon.is_held_alike(before.scores(), @scores(), place, day)
    and canon.is_held_alike(before.known_scores(), @known_scores(), place, day)
}

// Each session that had been played still stands, unless whatever has changed may overturn it.
spec fn State.keeps_what_was_played(self, before: State) -> Bool {
  every id: SessionId {
    if before.sessions.row(id.key()) is some(played) {
      @keeps(before, played) or every changed: EntryId {
        @counted(changed.key()) == before.counted(changed.key())
          or @may_overturn(before, changed, id)
      }
    }
  }
}

// Whether an entry in the session `own` may overturn the session `id` with no ruling.
spec fn State.is_open_to(self, id: SessionId, own: SessionId) -> Bool {
  (id == own and @recorded(own) is not none and not @has_closed(own)) or @is_second_sitting(own, id)
}

// Whether the session was still open to the entry that has changed. Or else that change has just
// been approved, and its ruling names the session, or the ruling on another that was approved with
// it does. The entry has to be on its own session's days.
spec fn State.may_overturn(self, before: State, changed: EntryId, id: SessionId) -> Bool {
  own = before.recorded(changed.session) else return false
  (if @counted(changed.key()) is some(fact) { own.first_day <= fact.day() <= own.last_day })
    and (before.is_open_to(id, changed.session)
      or @has_just_approved(before, changed, id)
      or (@approval_since(before, changed) is not none and @has_named(before, changed.session, id)))
}

// Whether one of the changes that have just been approved in `own` names the session `id`.
spec fn State.has_named(self, before: State, own: SessionId, id: SessionId) -> Bool {
  any changed: EntryId {
    changed.session == own and @has_just_approved(before, changed, id)
  }
}

// Whether a change to this entry has just been approved, by a ruling that names the session.
spec fn State.has_just_approved(self, before: State, changed: EntryId, id: SessionId) -> Bool {
  key = changed.key()
  history = @entries.row(key)?.history else return false
  history.size > (before.entries.row(key)?.history.size else 0)
    and history.last()?.outcome is some(:ruled(ruling))
    and ruling.is_approved
    and canon.names(ruling.at_stake, id)
}

// Whether a session that wasn't open to the entry that changed no longer stands.
pub spec fn State.upsets(self, before: State, changed: EntryId, id: SessionId) -> Bool {
  before.recorded(changed.session) is not none
    and before.recorded(id) is some(played)
    and not before.is_open_to(id, changed.session)
    and not @keeps(before, played)
}

pub spec fn State.holder_of(self, spot: Spot) -> Faction? {
  spot.holder(@scores(), @known_scores())
}

// Whether a spot has a new holder, in a session that wasn't open to entries in the session `own`.
pub spec fn State.hands_over(self, before: State, own: SessionId, spot: Spot) -> Bool {
  before.recorded(own) is not none
    and before.recorded(spot.session) is some(played)
    and not before.is_open_to(spot.session, own)
    and spot.is_played_in(played)
    and @holder_of(spot) != before.holder_of(spot)
}

// ## Approving several changes in one go

pub spec fn State.is_untouched(self, before: State, id: EntryId) -> Bool {
  identical(@entries.row(id.key()), before.entries.row(id.key()))
}

// The change that waits on an entry, if just `revision` changes have been settled before it.
pub spec fn State.waiting_at(self, id: EntryId, revision: Int) -> Change? {
  saved = try @entries.row(id.key())
  if saved.history.size == revision { saved.waiting } else { none }
}

// The ruling, if all that has happened to an entry is that its waiting change was approved, once.
pub spec fn State.approval_since(self, before: State, id: EntryId) -> Ruling? {
  (was, now) = (try before.entries.row(id.key()), try @entries.row(id.key()))
  some(:ruled(ruling)) = now.history.last()?.outcome else return none
  is_one_step = now.history.size == was.history.size + 1 and now.follows(was)
  is_settled = now.waiting is none and now.accepted == (try was.waiting).fact
  if ruling.is_approved and is_one_step and is_settled { ruling } else { none }
}

// Whether nothing has happened but approvals of this session's changes.
pub spec fn State.has_only_approved(self, before: State, own: SessionId) -> Bool {
  identical(self, State { ..before, entries: @entries }) and every id: EntryId {
    @is_untouched(before, id) or (id.session == own and @approval_since(before, id) is not none)
  }
}

// Whether each session that `own`'s entries have upset is named by one of those approvals.
pub spec fn State.names_all_upset(self, before: State, own: SessionId) -> Bool {
  every id: SessionId {
    if before.recorded(own) is not none and before.recorded(id) is some(played) {
      @keeps(before, played) or before.is_open_to(id, own) or @has_named(before, own, id)
    }
  }
}

// ## Closed sessions

pub spec fn State.has_closed(self, id: SessionId) -> Bool {
  @closings.row(id.key()) is some(closing) and closing.is_closed
}

// Whether nothing has changed, apart from whether this one session is closed.
pub spec fn State.differs_only_in_closing(self, before: State, id: SessionId) -> Bool {
  identical(self, State { ..before, closings: @closings }) and every other: SessionId {
    other == id or @has_closed(other) == before.has_closed(other)
  }
}

// Whether `later` is open, and takes up the day on which the same party's `earlier` session ended.
// None of the party's other sessions may go past that day.
spec fn State.is_second_sitting(self, later: SessionId, earlier: SessionId) -> Bool {
  later.party == earlier.party
    and later.number > earlier.number
    and not @has_closed(later)
    and @recorded(later) is some(second)
    and @recorded(earlier)?.last_day == second.first_day
    and every number: Int {
      if number != later.number and @sessions.row((later.party, number)) is some(other) {
        other.last_day <= second.first_day
      }
    }
}

// Whether a closed session has played who held a place on a day.
spec fn State.has_settled(self, id: SessionId, place: Place, day: Day) -> Bool {
  @has_closed(id)
    and @recorded(id) is some(played)
    and played.places.has(place)
    and played.first_day <= day <= played.last_day
}

// Whether this is a session's last day, and a second sitting is being played on it.
spec fn State.is_sitting_again(self, id: SessionId, day: Day) -> Bool {
  @recorded(id)?.last_day == day and any later: SessionId { @is_second_sitting(later, id) }
}

// A closed session keeps its places and its days. Who held them only changes by an approval that
// names it, or by a second sitting on its last day.
spec fn State.keeps_what_was_settled(self, before: State) -> Bool {
  every id: SessionId, place: Place, day: Day {
    if before.has_settled(id, place, day) {
      (@has_settled(id, place, day) or not @has_closed(id))
        and (@is_held_alike(before, place, day) or @may_unsettle(before, id, day))
    }
  }
}

spec fn State.may_unsettle(self, before: State, id: SessionId, day: Day) -> Bool {
  before.is_sitting_again(id, day)
    or any changed: EntryId { @has_just_approved(before, changed, id) }
}

// ## What the rows refer to

// Every seat and every entry is a real party's.
pub spec fn State.parties_exist(self) -> Bool {
  (every id: Text {
    if @seats.row(id) is some(party) { @parties.row(party) is not none }
  }) and every key: (Int, Int, Int) { @entries.row(key) is none or @parties.row(key.0) is not none }
}

pub spec fn State.has_parties_of(self, line: Line) -> Bool {
  @parties.has(line.session.party) and line.tellings.all(it => @parties.has(it.session.party))
}

// So a new session can't be closed already.
pub spec fn State.closings_have_sessions(self) -> Bool {
  every key: (Int, Int) { @closings.row(key) is none or @sessions.row(key) is not none }
}

// Every entry has a session, and counts or waits only on that session's days.
spec fn State.entries_fit_sessions(self) -> Bool {
  every key: (Int, Int, Int) {
    if @entries.row(key) is some(saved) {
      @sessions.row((key.0, key.1)) is some(session) and saved.falls_within(session)
    }
  }
}
