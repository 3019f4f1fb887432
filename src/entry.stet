// An entry, and how it changes over its life.
import ../share/calendar { Day }
import ../share/standings { Score }
import ./session { Session, SessionId }

// Each session numbers its entries from 1.
pub data EntryId { session: SessionId, number: Int }

pub fn EntryId.key(self) -> (Int, Int, Int) { (@session.party, @session.number, @number) }

pub fn EntryId.new(key: (Int, Int, Int)) -> EntryId {
  EntryId { session: SessionId { party: key.0, number: key.1 }, number: key.2 }
}

// What a game master asks for. With no score, it strikes the entry from the board.
pub data Change { score: Score?, author_id: Text, at: Moment }

// A change that's over and done with. `was` is what counted before it.
pub data Settled { was: Score?, change: Change }

// Only `accepted` counts toward the standings. The history is oldest first.
pub data Entry { accepted: Score? = none, history: List<Settled> = [] }

pub fn Entry.record(edit self, change: Change) {
  @history.push(Settled { was: @accepted, change })
  @accepted = change.score
}

// What the entry says, even if it doesn't count.
pub fn Entry.wording(self) -> Score {
  @accepted
    else @history.filter_map(it => it.change.score).last()
    else panic("an entry begins with a score")
}

// The entry's day, if it counts on one that `session` doesn't cover.
pub fn Entry.day_outside(self, session: Session) -> Day? {
  if @accepted is some(score) and not session.covers(score.day) { score.day } else { none }
}

// Whether this is `earlier` after one honest step, which its history tells of.
pub fn Entry.follows(self, earlier: Entry) -> Bool {
  step = @history.last() else return false
  @history[..@history.size - 1] == earlier.history
    and step.was == earlier.accepted
    and @accepted == step.change.score
}
