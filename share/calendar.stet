// The Lantern Reckoning. A year has eight months of thirty days, two to each season, and the second
// month of each season opens with a feast.

pub const days_in_month = 30
pub const days_in_year = 240
pub const first_year = 412
pub const last_year = 511

// A count of days since 1 Thaw 412, when the story opens.
pub type Day = Int where 0 <= it < 24_000, "Choose a day in the years 412 to 511."

pub type Season = spring | summer | autumn | winter

pub table Month | title: Str  | season: Season | feast: Str? {
  thaw          | "Thaw"      | :spring        | none
  blossom       | "Blossom"   | :spring        | "Sowing Day"
  longlight     | "Longlight" | :summer        | none
  highsun       | "Highsun"   | :summer        | "Midsummer"
  reaping       | "Reaping"   | :autumn        | none
  embers        | "Embers"    | :autumn        | "Lantern Night"
  frost         | "Frost"     | :winter        | none
  longnight     | "Longnight" | :winter        | "Midwinter"
}

pub fn year_of(day: Day) -> Int { first_year + day / days_in_year }
pub fn month_of(day: Day) -> Month { Month.all[day % days_in_year / days_in_month] }
pub fn day_of_month(day: Day) -> Int { day % days_in_month + 1 }
pub fn start_of_month(day: Day) -> Day { day - day % days_in_month }

// Returns none if the calendar has no such date.
pub fn day_on(date: Int, month: Month, year: Int) -> Day? {
  if not (1 <= date <= days_in_month and first_year <= year <= last_year) { return none }
  (year - first_year) * days_in_year + Int(month) * days_in_month + date - 1
}

pub proof fn every_day_has_its_own_date(day: Day) {
  claim day_on(day_of_month(day), month_of(day), year_of(day)) == some(day)
}

// As in "12 Embers".
pub fn short_date(day: Day) -> Text { "{day_of_month(day)} {month_of(day).title}" }

// As in "12 Embers 412".
pub fn date(day: Day) -> Text { "{short_date(day)} {year_of(day)}" }

// As in "12–15 Embers 412". It says the month and the year only once if they don't change.
pub fn span(first: Day, last: Day) -> Text {
  if first == last { return date(last) }
  if start_of_month(first) == start_of_month(last) { return "{day_of_month(first)}–{date(last)}" }
  if year_of(first) == year_of(last) { return "{short_date(first)} – {date(last)}" }
  "{date(first)} – {date(last)}"
}

// The day's feast, or else its part of the year, as in "Late autumn".
pub fn occasion(day: Day) -> Text {
  month = month_of(day)
  feast = month.feast else return "Early {month.season.name}"
  if day_of_month(day) == 1 { feast } else { "Late {month.season.name}" }
}
