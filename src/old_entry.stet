// An entry as it was saved before there were exposures, when every one held a score.
import server/store
import ../share/standings { Score }
import ./entry { Change, Entry, Outcome, Settled }
import ./fact { Fact }

pub data ChangeV1 { score: Score?, author_id: Text, at: Moment }
pub data SettledV1 { was: Score?, change: ChangeV1, outcome: Outcome }

pub data EntryV1 {
  accepted: Score? = none,
  waiting: ChangeV1? = none,
  history: List<SettledV1> = [],
}

pub EntryV1 is store.Row

pub fn upgraded(saved: EntryV1) -> Entry {
  Entry {
    accepted: fact_of(saved.accepted),
    waiting: saved.waiting.map(change_of),
    history: saved.history.map(step => Settled {
      was: fact_of(step.was),
      change: change_of(step.change),
      outcome: step.outcome,
    }),
  }
}

fn change_of(saved: ChangeV1) -> Change {
  Change { fact: fact_of(saved.score), author_id: saved.author_id, at: saved.at }
}

fn fact_of(score: Score?) -> Fact? { :score(try score) }
