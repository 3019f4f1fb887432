// What a session's entries record: a gain or a loss, or that a secret came to light. Both kinds
// wait, are ruled on and keep their history in the same way.
import ../share/calendar
import ../share/calendar { Day }
import ../share/standings { Score }
import ./entry { EntryId }

pub type Account = Text
  where not it.is_blank() and it.char_count() <= 300,
    "Say how it came out, in up to 300 characters."

pub data Exposure { secret: EntryId, day: Day, account: Account }

// Why an exposure has no effect while its entry counts as `counted`, in words that follow "since".
pub fn Exposure.why_idle(self, counted: Fact?) -> Text? {
  score = counted?.as_score() else return "the entry doesn't count"
  if not score.is_secret { return "the entry isn't secret" }
  if score.day > @day {
    return "the entry comes later, on {calendar.date(score.day)}"
  }

  none
}

pub type Fact = score(Score) | exposure(Exposure)

pub table Fact.day(self) -> Day {
  :score(score)       => score.day
  :exposure(exposure) => exposure.day
}

pub table Fact.noun(self) -> Str {
  :score(_)    => "entry"
  :exposure(_) => "exposure"
}

pub fn Fact.as_score(self) -> Score? {
  if self is :score(score) { score } else { none }
}

pub fn Fact.as_exposure(self) -> Exposure? {
  if self is :exposure(exposure) { exposure } else { none }
}
