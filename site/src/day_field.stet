// A date in the story's calendar, as a part of a form.
import editing { Draft }
import ../../share/calendar { Day, Month }
import ../../share/calendar

// `name` tells this field's three selects from another's, as in "First day: month".
pub view DayField(name: Str, edit draft: Draft<Day>, on.pick: Day) {
  live day: Day = @draft.value() else 0
  live date = calendar.day_of_month(@day)
  live month = calendar.month_of(@day)
  live year = calendar.year_of(@day)

  fn pick(picked: Day?) {
    chosen = picked else return
    @draft.set(chosen)
    on.pick(chosen)
  }

  <fieldset class="day-field" form-part={edit @draft}>
    <legend>{name}</legend>
    <select
      aria-label="{name}: date"
      value={@date}
      on.change={pick(calendar.day_on(value, @month, @year))}
    >
      for choice in 1..=calendar.days_in_month { <option value={choice}>"{choice}"</option> }
    </select>
    <select
      aria-label="{name}: month"
      value={@month}
      on.change={pick(calendar.day_on(@date, value, @year))}
    >
      for choice in Month.all { <option value={choice.name}>{choice.title}</option> }
    </select>
    <select
      aria-label="{name}: year"
      value={@year}
      on.change={pick(calendar.day_on(@date, @month, value))}
    >
      for choice in calendar.first_year..=calendar.last_year {
        <option value={choice}>"{choice}"</option>
      }
    </select>
  </fieldset>
}
