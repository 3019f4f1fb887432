// Choosing which day of the story to look at, and through whose eyes.
import icons { Icon }
import ../../share/calendar
import ../../share/calendar { Day }
import ../../src/parties
import ../../src/story { Story }

// The day to show. With none chosen it's the reader's own, and so moves on as their party plays.
pub fn day_shown(known: Story, chosen: Int?) -> Day {
  Day((chosen else known.today).clamp(known.first_day, known.last_day))
}

// How far along the story a day is, in percent.
fn position(known: Story, day: Day) -> F64 {
  100.0 * F64(day - known.first_day) / F64(max(1, known.last_day - known.first_day))
}

// With no years, bookmarks that are over a year apart would look close together.
fn bookmark_date(known: Story, day: Day) -> Text {
  is_one_year = calendar.year_of(known.first_day) == calendar.year_of(known.last_day)
  if is_one_year { calendar.short_date(day) } else { calendar.date(day) }
}

pub view DateControl(known: Story, edit chosen: Int?) {
  live day = day_shown(known, @chosen)

  fn go_to(next: Int) {
    @chosen = if next == known.today { none } else { next }
  }

  <div class="date-control" role="group" aria-label="Story date">
    <div class="date-stepper">
      <button
        class="ghost icon"
        aria-label="Day before"
        disabled={@day <= known.first_day}
        on.click={go_to(@day - 1)}
      >
        <Icon name={icons.chevron_left}/>
      </button>
      <output>
        <strong>{calendar.date(@day)}</strong><small>{calendar.occasion(@day)}</small>
      </output>
      <button
        class="ghost icon"
        aria-label="Day after"
        disabled={@day >= known.last_day}
        on.click={go_to(@day + 1)}
      >
        <Icon name={icons.chevron_right}/>
      </button>
    </div>
    <input
      type="range"
      aria-label="Day of the story"
      aria-valuetext={calendar.date(@day)}
      min={known.first_day}
      max={known.last_day}
      value={Int(@day)}
      on.input={go_to(value)}
    />
    <div class="pins" aria-hidden="true">
      for bookmark in known.bookmarks {
        <span
          class.current={@day == bookmark.day}
          data-tip={bookmark.name}
          style.left="{position(known, bookmark.day)}%"
        ></span>
      }
    </div>
    <div class="bookmarks">
      for bookmark in known.bookmarks.sorted_by(it => it.day) {
        <button
          class="ghost small"
          aria-label="Go to where {bookmark.name} are"
          aria-pressed={@day == bookmark.day}
          on.click={go_to(bookmark.day)}
        >
          {bookmark.name} <small>{bookmark_date(known, bookmark.day)}</small>
        </button>
      }
    </div>
  </div>
}

// Lets a game master turn the screen toward their players.
pub view ViewpointSelect(edit party: Int?) {
  live parties = Server.parties.list()

  if @parties is some(listed) and not listed.is_empty() {
    <label class="viewpoint">
      "Show as"
      <select value={edit @party}>
        <option value="">"Game masters see it, with secrets"</option>
        for choice in listed {
          <option value={choice.id}>"{choice.details.name} see it"</option>
        }
      </select>
    </label>
  }
}
