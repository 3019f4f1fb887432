// An entry as it was saved before there were exposures, when every one held a score.
import server/store
import ../share/standings { Score }
import ./entry { Change, Entry, Outcome, Settled }
import ./fact { Fact }

pub data ChangeV1 { score: Score?, author_id: Text, at: Moment }
pub data SettledV1 { was: Score?, change: ChangeV1, outcome: Outcome }

pub data EntryV1 {
  accepted: Score? = none,
  waiting: ChangeV1? = none,
  history: List<SettledV1> = [],
}

pub EntryV1 is store.Row

pub fn upgraded(saved: EntryV1) -> Entry {
  claim is_same(result.accepted, saved.accepted)
  claim is_same(result.waiting?.fact, saved.waiting?.score)
  claim (result.waiting is none) == (saved.waiting is none)
  claim result.history.size == saved.history.size and every i in 0..saved.history.size {
    is_same(result.history[i].was, saved.history[i].was)
      and is_same(result.history[i].change.fact, saved.history[i].change.score)
      and result.history[i].outcome == saved.history[i].outcome
  }

  Entry {
    accepted: fact_of(saved.accepted),
    waiting: saved.waiting.map(change_of),
    history: saved.history.map(step => Settled {
      was: fact_of(step.was),
      change: change_of(step.change),
      outcome: step.outcome,
    }),
  }
}

fn change_of(saved: ChangeV1) -> Change {
  Change { fact: fact_of(saved.score), author_id: saved.author_id, at: saved.at }
}

fn fact_of(score: Score?) -> Fact? { :score(try score) }

spec fn is_same(fact: Fact?, saved: Score?) -> Bool {
  if saved is some(score) { fact is some(:score(kept)) and kept == score } else { fact is none }
}
