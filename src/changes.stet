// The only ways to change the private tables. Each refuses, in words for the person, whatever
// `State.rules` would.
part of state

// ## Seats

// A game master can't take a player from another's table, where they might be in an earlier season.
pub fn State.seat(edit self, tx: Tx, player_id: Str, party: Int) {
  @check_may_seat(tx, party)
  if @seats.get(player_id) is some(current) and current != party {
    fail calls.invalid("They already have a seat with {@party(current).name}.")
  }

  @seats.put(player_id, party)
}

pub fn State.unseat(edit self, tx: Tx, player_id: Str, party: Int) {
  @check_may_seat(tx, party)
  if @seats.get(player_id) == party { @seats.remove(player_id) }
}

// ## Sessions

pub fn State.add_session(edit self, tx: Tx, party: Int, session: Session) -> SessionId {
  claim if old @closings_have_sessions() { @closings_have_sessions() }

  @check_may_amend(tx, party)
  earlier = @sessions_of(party).map(((id, _)) => id)
  id = SessionId { party, number: (earlier.last()?.number else 0) + 1 }
  @close_all(earlier)
  @sessions.insert(id.key(), session)
  id
}

pub fn State.amend_session(edit self, tx: Tx, id: SessionId, session: Session) {
  saved = @own_session(tx, id)
  if not session.has_days_of(saved) { @check_open(id, "change its days") }
  if not session.has_places_of(saved) { @check_open(id, "untick a place") }
  if @fact_left_out(id, session) is some(fact) {
    fail calls.invalid(
      "This session has an {fact.noun()} on {calendar.date(fact.day())}. Move or strike that first."
    )
  }

  @sessions.put(id.key(), session)
}

pub fn State.remove_session(edit self, tx: Tx, id: SessionId) {
  _ = @own_session(tx, id)
  @check_open(id, "delete it")
  if @reason_to_keep(id) is some(reason) {
    fail calls.invalid("{reason}, so it stays in the record.")
  }

  @sessions.remove(id.key())
  @closings.remove(id.key())  // The party's next session may be given the same number.
}

fn State.reason_to_keep(self, id: SessionId) -> Str? {
  if @entries.count_under(id.key()) > 0 {
    has_scores = @entries_of(id).any(((_, saved)) => saved.wording() is :score(_))
    return if has_scores { "This session has entries" } else { "This session has exposures" }
  }

  if @entries.count_by(it => it.at_stake, id.key()) > 0 { return "A ruling names this session" }
  none
}

pub fn State.set_closed(edit self, tx: Tx, id: SessionId, is_closed: Bool) {
  check_organizer(tx)
  if not @sessions.has(id.key()) { fail calls.not_found("That session has been deleted.") }
  if is_closed == @is_closed(id) {
    fail calls.invalid("This session is already {if is_closed { "closed" } else { "open" }}.")
  }

  if is_closed { return @close_all([id]) }
  reopened = Reopening { organizer_id: tx.user_id, at: tx.now }
  @closings.put(id.key(), Closing { is_closed: false, reopened })
}

fn State.check_open(self, id: SessionId, wanted: Str) {
  if @is_closed(id) {
    fail calls.invalid("This session is closed. To {wanted}, ask the organizer to reopen it.")
  }
}

fn State.close_all(edit self, ids: [SessionId]) {
  claim identical(self, State { ..old self, closings: @closings })
  claim if old @closings_have_sessions() and ids.all(id => old @recorded(id) is not none) {
    @closings_have_sessions()
  }

  claim every id: SessionId { @has_closed(id) == (old @has_closed(id) or ids.has(id)) }
  claim every id: SessionId {
    ids.has(id) or @closings.row(id.key()) == old @closings.row(id.key())
  }

  for done, id in ids {
    invariant every other: SessionId {
      if ids[..done].has(other) {
        @has_closed(other)
      } else {
        @closings.row(other.key()) == old @closings.row(other.key())
      }
    }

    if not @is_closed(id) {
      @closings.put(id.key(), Closing { ..@closing_of(id), is_closed: true })
    }
  }
}

// ## Entries

pub fn State.add_entry(edit self, tx: Tx, session: SessionId, fact: Fact) {
  id = EntryId { session, number: @entries.count_under(session.key()) + 1 }
  if @entries.has(id.key()) { panic("entries are numbered in turn, and never removed") }
  @change_entry(tx, id, fact)
}

// With no fact, this strikes the entry. A change that would overturn something waits instead.
pub fn State.change_entry(edit self, tx: Tx, id: EntryId, fact: Fact?) {
  spec is_harmless = old @overturned_by(id, fact).is_empty()
  claim if succeeds and is_harmless { @counted(id.key()) == fact }
  claim if not is_harmless { @counted(id.key()) == old @counted(id.key()) }
  claim if succeeds and not is_harmless {
    @entries.row(id.key())?.waiting is some(change) and change.fact == fact
  }

  claim @counts_as(old self, id, @counted(id.key()))  // No other entry changes.
  claim @keeps_what_was_played(old self)

  // Nothing else is a reason to refuse it.
  claim succeeds
    == (old @may_amend(tx.user_id, tx.role, id.session.party)
      and old @sessions.row(id.session.key()) is some(own)
      and (if fact is some(asked) { own.first_day <= asked.day() <= own.last_day })
      and old @entries.row(id.key())?.waiting is none
      and (if fact is some(asked) and old @entries.row(id.key()) is some(was) {
        was.may_become(asked)
      })
      and (if fact is some(:exposure(exposure)) { old @would_have_effect(exposure) }))

  session = @own_session(tx, id.session)
  if fact is some(asked) and not session.covers(asked.day()) {
    days = calendar.span(session.first_day, session.last_day)
    fail calls.invalid("Choose one of this session's days, {days}.", field: "day")
  }

  var saved = @entries.get(id.key()) else Entry {}
  if saved.waiting is not none {
    fail calls.invalid(
      "This {saved.wording().noun()} is waiting for a ruling. Withdraw that change first."
    )
  }

  if fact is some(asked) and not saved.may_become(asked) {
    fail calls.invalid("An amendment can't change what this is about. Add another instead.")
  }

  if fact is some(:exposure(exposure))
      and exposure.why_idle(@entries.get(exposure.secret.key())?.accepted) is some(reason) {
    fail calls.invalid("That can't be exposed, since {reason}.")
  }

  if fact == saved.accepted { return }
  change = Change { fact, author_id: tx.user_id, at: tx.now }
  if @overturned_by(id, fact).is_empty() {
    saved.settle(change, :recorded)
  } else {
    saved.waiting = change
  }

  @entries.put(id.key(), saved)
}

pub fn State.withdraw(edit self, tx: Tx, id: EntryId) {
  claim every key: (Int, Int, Int) { @counted(key) == old @counted(key) }
  claim @scores_match(old self)
  claim if succeeds { @entries.row(id.key())?.waiting is none }
  claim succeeds
    == (old @may_amend(tx.user_id, tx.role, id.session.party)
      and old @entries.row(id.key())?.waiting is not none)

  var saved = @own_entry(tx, id)
  change = saved.waiting else fail no_longer_waiting()
  saved.settle(change, :withdrawn)
  @entries.put(id.key(), saved)
  proof same_counts_give_same_scores(self, old self)
}

pub fn State.rule_on(edit self, tx: Tx, id: EntryId, is_approved: Bool, reason: Reason) {
  claim if succeeds and is_approved {
    @counted(id.key()) == old @entries.row(id.key())?.waiting?.fact
  }

  claim every key: (Int, Int, Int) {
    (is_approved and key == id.key()) or @counted(key) == old @counted(key)
  }

  claim succeeds == (tx.role >= 5 and old @entries.row(id.key())?.waiting is not none)
  claim if succeeds { @entries.row(id.key())?.waiting is none }
  claim if not is_approved { @scores_match(old self) }
  claim if succeeds and old @entries.row(id.key())?.waiting is some(change) {
    every other: SessionId {
      @has_closed(other)
        == (old @has_closed(other)
          or (not is_approved and canon.names(old @overturned_by(id, change.fact), other)))
    }
  }

  claim if succeeds and is_approved {
    @has_only_approved(old self, id.session) and @names_all_upset(old self, id.session)
  }

  claim every other: EntryId { other == id or @is_untouched(old self, other) }
  claim if succeeds and is_approved and old @entries.row(id.key())?.waiting is some(change) {
    @approval_since(old self, id) is some(ruling)
      and ruling.reason == reason
      and ruling.at_stake == old @overturned_by(id, change.fact)
  }

  claim if old @entries_fit_sessions() { @keeps_what_was_played(old self) }
  claim if old @closings_have_sessions() { @closings_have_sessions() }

  check_organizer(tx)
  var saved = @entries.get(id.key()) else fail no_longer_waiting()
  change = saved.waiting else fail no_longer_waiting()
  at_stake = @overturned_by(id, change.fact)
  if not is_approved { @close_all(at_stake.map(it => it.session_id())) }
  saved.settle(change, :ruled(Ruling {
    is_approved,
    reason,
    organizer_id: tx.user_id,
    at: tx.now,
    at_stake,
  }))

  @entries.put(id.key(), saved)
  proof if not is_approved { same_counts_give_same_scores(self, old self) }
}

pub fn no_longer_waiting() -> calls.CallError {
  calls.invalid("That change has already been ruled on, or withdrawn.")
}

// ## Campaigns that were saved before sessions could close

// Every other start saves nothing here, so that the server can still be read on a full disk.
pub fn close_old_sessions() {
  if database.state().overdue_to_close().is_empty() { return }
  database.change(no_caller(), (db, _) => db.close_all(db.overdue_to_close()))
}

// This leaves out a session that has ever closed, since the organizer may have reopened it.
fn State.overdue_to_close(self) -> List<SessionId> {
  never_closed = @sessions.all()
    .keys()
    .filter(key => not @closings.has(key))
    .map(((party, number)) => SessionId { party, number })
  never_closed.filter(id => @has_played_after(id) or @is_named_by_rejection(id))
}

fn State.has_played_after(self, id: SessionId) -> Bool {
  @sessions.all().under(id.party).reversed().limit(1).keys().any(key => key.1 > id.number)
}

fn State.is_named_by_rejection(self, id: SessionId) -> Bool {
  steps = @entries.all_with_key(it => it.at_stake, id.key()).values().flat_map(it => it.history)
  steps.any(step => {
    step.outcome is :ruled(ruling)
      and not ruling.is_approved
      and ruling.at_stake.any(it => it.session_id() == id)
  })
}
