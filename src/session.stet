// One sitting of a party, and the stretch of the story that it covered.
import json { Json }
import ../share/calendar { Day, days_in_year }
import ../share/world { Place }

pub type Title = Text
  where not it.is_blank() and it.char_count() <= 80, "Enter a title of up to 80 characters."

pub type Recap = Text where it.char_count() <= 5_000, "Keep the recap to 5,000 characters."

// No place is listed twice.
pub type Places = List<Place>
  where not it.is_empty() and Place.all.all(place => it.count(other => other == place) <= 1),
    "Tick at least one place."

// `places` are those where it mattered who was in charge. Who held them on the session's days has
// been played, and only the organizer can overturn it.
pub data Session { title: Title, first_day: Day, last_day: Day, places: Places, recap: Recap }
  where 0 <= last_day - first_day < days_in_year,
    "A session has to end on or after its first day, and within a year."

// A game master sets every field, and their players see every field. Whose it is goes in its key.
pub Session is Json

pub fn Session.covers(self, day: Day) -> Bool { @first_day <= day <= @last_day }

pub fn Session.has_days_of(self, other: Session) -> Bool {
  // The rules and the code both call this, so only this claim would notice a mistake in it.
  claim result == every day: Day { @covers(day) == (other.first_day <= day <= other.last_day) }

  @first_day == other.first_day and @last_day == other.last_day
}

pub fn Session.has_places_of(self, other: Session) -> Bool {
  other.places.all(place => @places.has(place))
}

// Each party numbers its sessions from 1, as they're recorded.
pub data SessionId { party: Int, number: Int }

pub fn SessionId.key(self) -> (Int, Int) { (@party, @number) }

// Whether a session is closed. That could give a ruling away, so it's kept apart from `Session`.
pub data Closing { is_closed: Bool = false, reopened: Reopening? = none }

pub data Reopening { organizer_id: Text, at: Moment }
