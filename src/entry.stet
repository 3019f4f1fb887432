// An entry, and how it changes over its life.
import server/store
import ./canon { Overturn }
import ./fact { Fact }
import ./old_entry
import ./old_entry { EntryV1 }
import ./session { Session, SessionId }

// Each session numbers its entries from 1.
pub data EntryId { session: SessionId, number: Int }

pub fn EntryId.key(self) -> (Int, Int, Int) { (@session.party, @session.number, @number) }

pub fn EntryId.new(key: (Int, Int, Int)) -> EntryId {
  EntryId { session: SessionId { party: key.0, number: key.1 }, number: key.2 }
}

// What a game master asks for. With no fact, it strikes the entry.
pub data Change { fact: Fact?, author_id: Text, at: Moment }

pub type Reason = Text where it.char_count() <= 500, "Keep the reason to 500 characters."

// `at_stake` is what the change would overturn when it was ruled on.
pub data Ruling {
  is_approved: Bool,
  reason: Reason,
  organizer_id: Text,
  at: Moment,
  at_stake: List<Overturn>,
}

// A change is `recorded` if it overturned nothing, and so needed no ruling.
pub type Outcome = recorded | withdrawn | ruled(Ruling)

pub table Outcome.takes_effect(self) -> Bool {
  :recorded      => true
  :withdrawn     => false
  :ruled(ruling) => ruling.is_approved
}

// A change that's over and done with. `was` is what counted before it.
pub data Settled { was: Fact?, change: Change, outcome: Outcome }

// Only `accepted` counts. The history is oldest first.
pub data Entry { accepted: Fact? = none, waiting: Change? = none, history: List<Settled> = [] }

pub Entry is store.Row {
  version = 2
  fn upgrade(take old: EntryV1) -> Entry { old_entry.upgraded(old) }
}

pub fn Entry.settle(edit self, change: Change, outcome: Outcome) {
  // An entry that counted goes on saying the same, unless an amendment takes effect. That's so
  // whatever was asked for earlier.
  claim if old @accepted is some(counted) {
    @wording() == if outcome.takes_effect() { change.fact else counted } else { counted }
  }

  // One that didn't count says what was asked for, however that came out.
  claim if old @accepted is none and change.fact is some(asked) { @wording() == asked }

  @history.push(Settled { was: @accepted, change, outcome })
  @waiting = none
  if outcome.takes_effect() { @accepted = change.fact }
}

// What the entry says, even if it doesn't count.
pub fn Entry.wording(self) -> Fact {
  if @accepted is some(fact) { return fact }
  if @waiting?.fact is some(fact) { return fact }
  step = @history.last() else panic("an entry begins with a change")
  (step.change.fact else step.was) else panic("only an entry that counts can be struck")
}

// A score stays a score, and an exposure stays about the secret that it began with.
pub fn Entry.may_become(self, fact: Fact) -> Bool {
  // The rules and the code both call this, so only this claim would notice a mistake in it.
  spec began = if @history.is_empty() { @waiting?.fact } else { @history[0].change.fact }
  claim result == match began {
    some(:score(_)) => fact is :score(_)
    some(:exposure(was)) => fact is :exposure(now) and now.secret == was.secret
    none => true
  }

  first = (@history.first()?.change else @waiting)?.fact else return true
  first.as_exposure()?.secret == fact.as_exposure()?.secret
}

// Whether the entry counts, and waits to count, only on days of this session.
pub spec fn Entry.falls_within(self, session: Session) -> Bool {
  (if @accepted is some(counts) { session.first_day <= counts.day() <= session.last_day })
    and (if @waiting?.fact is some(waits) { session.first_day <= waits.day() <= session.last_day })
}

// What the entry counts as, or is waiting to, on a day that `session` doesn't cover.
pub fn Entry.fact_outside(self, session: Session) -> Fact? {
  // The rules and the code both call this, so only this claim would notice a mistake in it.
  claim (result is none) == @falls_within(session)

  if @accepted is some(fact) and not session.covers(fact.day()) { return fact }
  if @waiting?.fact is some(fact) and not session.covers(fact.day()) { return fact }
  none
}

// Whether this is `earlier` after one step: a change has begun to wait, or else has been settled
// just as the history says.
pub fn Entry.follows(self, earlier: Entry) -> Bool {
  if @waiting is not none {
    return earlier.waiting is none and @accepted == earlier.accepted and @history == earlier.history
  }

  step = @history.last() else return false
  @history[..@history.size - 1] == earlier.history
    and step.was == earlier.accepted
    and earlier.waiting == (if step.outcome is :recorded { none } else { some(step.change) })
    and @accepted == (if step.outcome.takes_effect() { step.change.fact } else { step.was })
}
