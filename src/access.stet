// Who may see and do what. The campaign's tables are private to state.stet and this part of it, so
// queries and mutations have to get their rows from these functions.
part of state

// ## Who is asking

// Someone who may look at the campaign. Only this module can make one, so a query can't skip the
// check, or ask as someone else.
pub check Viewer {
  // The party through whose players' eyes they look, or none if they see everything.
  pub readonly party: Int?,
}

pub fn State.viewer(self, user: User) -> Viewer {
  claim succeeds == (user.role >= 1 or @seats.has(user.id))
  claim if succeeds {
    result.party == if user.role >= 1 { none } else { @seats.get(user.id) }
  }

  if roles.is_at_least(user.role, :game_master) { return Viewer { party: none } }
  party = @seats.get(user.id)
    else fail calls.forbidden("You aren't in a party yet. Ask your game master for a seat.")

  Viewer { party }
}

pub fn full_view(_staff: Staff) -> Viewer { Viewer { party: none } }

// The same viewer, looking through a party's eyes if one is given. That never shows a player more.
pub fn Viewer.narrowed_to(self, party: Int?) -> Viewer {
  claim if succeeds and @party is not none { result.party == @party }
  claim if succeeds and @party is none { result.party == party }

  if party is some(id) and not @sees_party(id) {
    fail calls.forbidden("You can only see the story as your own party knows it.")
  }

  Viewer { party: if party is none { @party } else { party } }
}

pub fn check_organizer(tx: Tx) { roles.check_at_least(tx.role, :organizer) }

// ## Parties and seats

pub fn State.party(self, id: Int) -> Party {
  @parties.get(id) else fail calls.not_found("There's no such party.")
}

pub fn State.is_run_by(self, party: Int, user_id: Str) -> Bool {
  // The rules and the code both call this, so only this claim would notice a mistake in it.
  claim result == (@parties.row(party) is some(row) and row.game_master_id == user_id)

  @parties.get(party)?.game_master_id == user_id
}

pub fn State.seat_of(self, _staff: Staff, player_id: Str) -> Int? { @seats.get(player_id) }

pub fn State.may_seat(self, user_id: Str, role: Int, party: Int) -> Bool {
  claim result == (role >= 5 or @parties.row(party)?.game_master_id == user_id)

  roles.is_at_least(role, :organizer) or @is_run_by(party, user_id)
}

fn State.check_may_seat(self, tx: Tx, party: Int) {
  name = @party(party).name
  if not @may_seat(tx.user_id, tx.role, party) {
    fail calls.forbidden("Only the organizer and the game master of {name} can change its seats.")
  }
}

// Every session has a party, but the proof that the sample overturns nothing doesn't know that.
pub fn State.has_begun(self, _staff: Staff) -> Bool { @parties.size() > 0 or @sessions.size() > 0 }

// ## Sessions
// A player knows nothing of another party's sessions, or of how far it has got.

pub fn Viewer.sees_party(self, party: Int) -> Bool { @party is none or @party == party }

pub fn State.parties_seen(self, viewer: Viewer) -> List<Int> {
  claim result == @parties.entries().map(row => row.0).filter(party => viewer.sees_party(party))
  claim every party: Int {
    result.has(party) == (@parties.has(party) and viewer.sees_party(party))
  }

  @parties.all().keys().filter(party => viewer.sees_party(party))
}

pub fn State.sessions_seen(self, viewer: Viewer, party: Int) -> List<(SessionId, Session)> {
  claim if viewer.sees_party(party) and result.is_empty() { @is_date_of(party, 0) }
  claim if viewer.sees_party(party) { result == @sessions_played(party) } else { result.is_empty() }

  if viewer.sees_party(party) { @sessions_of(party) } else { [] }
}

pub fn State.session_seen(self, viewer: Viewer, id: SessionId) -> Session {
  if viewer.sees_party(id.party) and @sessions.get(id.key()) is some(session) { return session }
  fail calls.not_found("There's no such session.")
}

pub fn State.session(self, _staff: Staff, id: SessionId) -> Session {
  @sessions.get(id.key()) else fail calls.not_found("That session has been deleted.")
}

pub fn State.closing(self, _staff: Staff, id: SessionId) -> Closing { @closing_of(id) }

pub fn State.open_sessions(self, _staff: Staff, party: Int) -> List<(SessionId, Session)> {
  @sessions_of(party).filter(((id, _)) => not @is_closed(id))
}

// The furthest day that a party has played, or else the story's first.
pub fn State.date_of(self, viewer: Viewer, party: Int) -> Day {
  claim result == 0 or any number: Int { @sessions.row((party, number))?.last_day == result }
  claim if viewer.party is none or viewer.party == party { @is_date_of(party, result) }

  @sessions_seen(viewer, party).map(((_, session)) => session.last_day).max() else 0
}

// Whether a player has a seat with a party that has played as far as this day.
pub spec fn State.has_reached(self, player_id: Str, day: Day) -> Bool {
  party = @seats.row(player_id) else return false
  day == 0 or any number: Int {
    @sessions.row((party, number)) is some(session) and day <= session.last_day
  }
}

// Someone who has been made a player again can't amend the party that still has their name on it.
pub fn State.may_amend(self, user_id: Str, role: Int, party: Int) -> Bool {
  claim result == (role >= 1 and @parties.row(party) is some(row) and row.game_master_id == user_id)

  roles.is_at_least(role, :game_master) and @is_run_by(party, user_id)
}

// A player always gets false, since a secret entry or a ruling can be why a session has to stay.
pub fn State.may_delete(self, user: User, id: SessionId) -> Bool {
  @may_amend(user.id, user.role, id.party) and not @is_closed(id) and @reason_to_keep(id) is none
}

fn State.check_may_amend(self, tx: Tx, party: Int) {
  name = @party(party).name
  if not @may_amend(tx.user_id, tx.role, party) {
    fail calls.forbidden("Only the game master of {name} can change its sessions.")
  }
}

pub fn State.own_session(self, tx: Tx, id: SessionId) -> Session {
  @check_may_amend(tx, id.party)
  @sessions.get(id.key()) else fail calls.not_found("That session has been deleted.")
}

// ## Entries

// This is the only way for a player's query to read an entry.
pub fn State.lines_seen(self, viewer: Viewer) -> List<Line> {
  claim if viewer.party is some(own) {
    every line in result {
      not line.score.is_secret and line.score.day <= @date_of(viewer, own)
    }
  }

  claim result == @lines_known(viewer.party)
  claim if @parties_exist() { result.all(line => @has_parties_of(line)) }

  proof if @parties_exist() { lines_have_parties(self, viewer.party) }
  party = viewer.party else return @accepted_lines()
  (lines, today) = (@accepted_lines(), @date_of(viewer, party))
  proof lines_give_what_is_known(self, party, today)
  knowledge.known_to_players(lines, today)
}

// Only a game master's or the organizer's call comes with a `Staff`.
pub fn State.entries_in(self, _staff: Staff, session: SessionId) -> List<(EntryId, Entry)> {
  @entries_of(session)
}

pub fn State.secrets(self, _staff: Staff) -> List<(EntryId, Line)> {
  rows = @entries.all().to_list()
  exposures = rows.filter_map(exposure_in)
  rows.filter_map(row => {
    line = try line_in(row, exposures)
    if line.score.is_secret { (EntryId(row.0), line) } else { none }
  })
}

// Each exposure that counts, idle or not, with the session that it was recorded in.
pub fn State.exposures(self, _staff: Staff) -> List<(SessionId, Exposure)> {
  @entries.all().to_list().filter_map(exposure_in)
}

pub fn State.entry(self, _staff: Staff, id: EntryId) -> Entry {
  @entries.get(id.key()) else fail calls.not_found("There's no such entry.")
}

// Oldest first.
pub fn State.waiting_entries(self, _staff: Staff) -> List<(EntryId, Entry)> {
  @entries.all_by(it => it.waiting).map(row => (EntryId(row.key()), row.value()))
}

pub fn State.ruled_entries(self, _staff: Staff) -> List<(EntryId, Entry)> {
  ruled = @entries.all()
    .to_list()
    .filter(((_, saved)) => saved.history.any(it => it.outcome is :ruled(_)))
  ruled.map(((key, saved)) => (EntryId(key), saved))
}

// The entries that have had a ruling in which this session was at stake.
pub fn State.entries_at_odds_with(
  self,
  _staff: Staff,
  session: SessionId,
) -> List<(EntryId, Entry)> {
  @entries
    .all_with_key(it => it.at_stake, session.key())
    .map(row => (EntryId(row.key()), row.value()))
}

pub fn State.preview(self, _staff: Staff, id: EntryId, fact: Fact?) -> List<Overturn> {
  @overturned_by(id, fact)
}

pub fn State.title_of(self, _staff: Staff, id: SessionId) -> Text {
  @sessions.get(id.key())?.title else panic("a session stays while an entry or a ruling names it")
}

pub fn State.own_entry(self, tx: Tx, id: EntryId) -> Entry {
  @check_may_amend(tx, id.session.party)
  @entries.get(id.key()) else fail calls.not_found("There's no such entry.")
}
