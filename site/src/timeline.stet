// Each party's sessions, laid along the calendar, so that it's plain who is ahead of whom.
import ../../share/calendar
import ../../share/calendar { Day, days_in_month }
import ../../src/session { Session }
import ../../src/sessions { Journal, ListedSession }

// The first day of each month from the earliest session's to the latest's.
fn months_of(journals: [Journal]) -> List<Day> {
  sessions = journals.flat_map(journal => journal.sessions.map(it => it.session))
  first = sessions.map(it => it.first_day).min() else return []
  last = sessions.map(it => it.last_day).max() else return []
  count = last / days_in_month - first / days_in_month + 1
  List.filled_by(Size(count), i => Day(calendar.start_of_month(first) + i * days_in_month))
}

// A short session is drawn as wide as its number. Where that would cover another, it goes in a
// lower row.
fn rows_of(sessions: [ListedSession]) -> List<List<ListedSession>> {
  var rows: List<List<ListedSession>> = [[]]
  for listed in sessions {
    free = rows.find_where(
      row => row.is_empty() or drawn_until(row[row.size - 1]) <= listed.session.first_day
    )
    if free is some(i) { rows[i].push(listed) } else { rows.push([listed]) }
  }

  rows
}

// The first day that's clear of a session. At the narrowest, a digit takes two days and a bit.
fn drawn_until(listed: ListedSession) -> Int {
  max(listed.session.last_day + 1, listed.session.first_day + 2 * "{listed.id.number}".size + 1)
}

pub view Timeline(journals: [Journal]) {
  live months = months_of(journals)
  live own_date = journals.first_where(it => it.may_amend and not it.sessions.is_empty())?.today

  task open_at_own_date {
    if @own_date is not none { Window.scroll_into_view("own-date") }
  }

  start = @months.first() else return
  day_count = F64(@months.size * days_in_month)

  <div class="timeline" role="region" aria-label="Timeline" tabindex="0">
    <div class="sheet" style.min-width="{7 + @months.size * 7}rem">
      <div class="lane">
        <strong></strong>
        <div class="months">
          for month in @months {
            <span class={calendar.month_of(month).season.name}>
              "{calendar.month_of(month).title} {calendar.year_of(month)}"
            </span>
          }
          if @own_date is some(day) {
            <i id="own-date" style.left="{100.0 * F64(day + 1 - start) / day_count}%"></i>
          }
        </div>
      </div>
      for journal in journals {
        <Lane journal={journal} start={start} day_count={day_count}/>
      }
    </div>
  </div>
}

view Lane(journal: Journal, start: Day, day_count: F64) {
  <div class="lane">
    <strong>{journal.name}</strong>
    <div>
      for i, row in rows_of(journal.sessions) key i {
        <div class="track">
          if i == 0 and not row.is_empty() {
            <hr style.width="{100.0 * F64(journal.today + 1 - start) / day_count}%"/>
          }
          for listed in row {
            <SessionBar listed={listed} start={start} day_count={day_count}/>
          }
        </div>
      }
    </div>
  </div>
}

view SessionBar(listed: ListedSession, start: Day, day_count: F64) {
  Session { title, first_day, last_day, .. } = listed.session
  label = "{title}, {calendar.span(first_day, last_day)}"

  <a
    href="/sessions/{listed.id.party}/{listed.id.number}"
    aria-label={label}
    data-tip={label}
    style.left="{100.0 * F64(first_day - start) / day_count}%"
    style.width="{100.0 * F64(last_day + 1 - first_day) / day_count}%"
  >
    "{listed.id.number}"
  </a>
}
