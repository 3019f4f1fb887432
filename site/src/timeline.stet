// Each party's sessions, laid along the calendar, so that it's plain who is ahead of whom.
import ../../share/calendar
import ../../share/calendar { Day, days_in_month }
import ../../src/session { Session }
import ../../src/sessions { Journal }

// The first day of each month from the earliest session's to the latest's.
fn months_of(journals: [Journal]) -> List<Day> {
  sessions = journals.flat_map(journal => journal.sessions.map(it => it.session))
  first = sessions.map(it => it.first_day).min() else return []
  last = sessions.map(it => it.last_day).max() else return []
  count = last / days_in_month - first / days_in_month + 1
  List.filled_by(Size(count), i => Day(calendar.start_of_month(first) + i * days_in_month))
}

pub view Timeline(journals: [Journal]) {
  live months = months_of(journals)

  start = @months.first() else return
  day_count = F64(@months.size * days_in_month)

  <div class="timeline" role="region" aria-label="Timeline" tabindex="0">
    <div class="sheet" style.min-width="{7 + @months.size * 7}rem">
      <div class="lane">
        <strong></strong>
        <div class="months">
          for month in @months {
            <span class={calendar.month_of(month).season.name}>
              "{calendar.month_of(month).title} {calendar.year_of(month)}"
            </span>
          }
        </div>
      </div>
      for journal in journals {
        <Lane journal={journal} start={start} day_count={day_count}/>
      }
    </div>
  </div>
}

view Lane(journal: Journal, start: Day, day_count: F64) {
  <div class="lane">
    <strong>{journal.name}</strong>
    <div class="track">
      if not journal.sessions.is_empty() {
        <hr style.width="{100.0 * F64(journal.today + 1 - start) / day_count}%"/>
      }
      for listed in journal.sessions {
        Session { title, first_day, last_day, .. } = listed.session
        label = "{title}, {calendar.span(first_day, last_day)}"
        <a
          href="/sessions/{listed.id.party}/{listed.id.number}"
          aria-label={label}
          data-tip={label}
          style.left="{100.0 * F64(first_day - start) / day_count}%"
          style.width="{100.0 * F64(last_day + 1 - first_day) / day_count}%"
        >
          "{listed.id.number}"
        </a>
      }
    </div>
  </div>
}
