// The forms that score an entry and amend one. Neither is stored on the device, since a half-typed
// secret shouldn't be left on a laptop that players also use.
import calls
import editing { Draft }
import ../../share/calendar
import ../../share/calendar { Day }
import ../../share/standings { Score }
import ../../share/world { Faction, Place }
import ../../src/entries { ListedEntry }
import ../../src/petitions { AffectedSession }
import ../../src/session { Session, SessionId }
import ../../src/sessions { ListedSession }
import ../../src/story { Exposed }
import ./layout { Field, FormDialog }
import ./petition_views { Stakes }

pub view NewEntryForm(listed: ListedSession) {
  var draft = Draft<Score>.blank().preset((edit new) => {
    new.day.set(listed.session.last_day)
    new.place.set(listed.session.places.first())
  })

  live forecast = Server.entries.preview(listed.id, none, effect_of(@draft))

  <form
    class="card"
    aria-label="New entry"
    data-never-store=""
    edits={edit @draft}
    key={listed.id}
    on.submit={
      await Server.entries.add(listed.id, form)
      form.reset()
    }
  >
    <ScoreFields draft={edit @draft} session={listed.session}/>
    <Forecast latest={@forecast} action="Add entry"></Forecast>
  </form>
}

// `exposures` are all of the entry's that count, earliest first.
pub view AmendEntryDialog(entry: ListedEntry, exposures: [Exposed], session: Session, on.close) {
  var draft = Draft.of(entry.score)
  live forecast = Server.entries.preview(entry.id.session, entry.id.number, effect_of(@draft))

  // This is as it was when the dialog opened, so that saving can't undo a strike that came since.
  var is_amendment = entry.status is :accepted

  <FormDialog form_id="amend-entry" label="Amend entry" is_roomy={true} on.close={on.close()}>
    <form
      id="amend-entry"
      data-never-store=""
      edits={edit @draft}
      key={entry.id}
      on.submit={
        if @is_amendment {
          await Server.entries.amend(entry.id, form)
        } else {
          await Server.entries.enter_again(entry.id, form)
        }
        on.close()
      }
    >
      <h2>"Amend entry"</h2>
      <ScoreFields draft={edit @draft} session={session}/>
      <Forecast latest={@forecast} action="Save" warning={exposure_warning(@draft, exposures)}>
        <button type="button" on.click={on.close()}>"Cancel"</button>
      </Forecast>
    </form>
  </FormDialog>
}

// Nothing can tell a new secret from an old one reworded, so its exposures go on having effect.
// This asks the server nothing, so that the warning is there before the form can be sent.
fn exposure_warning(draft: Draft<Score>, exposures: [Exposed]) -> Text? {
  if draft.is_secret.value() != true { return none }
  day = try draft.day.value()
  earliest = try exposures.first_where(it => it.day >= day)
  "Players get this from {calendar.date(earliest.day)}, by an exposure that {earliest.party} recorded. A different secret needs a new entry."
}

// The note is left out, so that typing it doesn't ask the server anything.
fn effect_of(draft: Draft<Score>) -> Score? {
  Score {
    day: try draft.day.value(),
    faction: try draft.faction.value(),
    points: try draft.points.value(),
    place: draft.place.value(),
    note: "…",
    is_secret: try draft.is_secret.value(),
  }
}

// A form's buttons, below a warning if what's typed would need a ruling. That's only a forecast,
// since the server decides again as it saves. `warning` goes just above the buttons.
pub view Forecast(
  latest: List<AffectedSession>?,
  action: Str,
  children: view(),
  warning: Text? = none,
) {
  live shown = calls.keep_previous(latest)
  live affected = @shown.value else []

  if not @affected.is_empty() {
    <div class="stakes" role="status"><Stakes affected={@affected}/></div>
  }
  if warning is some(text) { <p class="alert warning" role="status">{text}</p> }
  <footer>
    children()
    <button class="primary">
      if @affected.is_empty() { {action} } else { "Send for a ruling" }
    </button>
  </footer>
}

view ScoreFields(edit draft: Draft<Score>, session: Session) {
  <Field label="What happened" value={edit @draft.note} required autocomplete="off"/>
  <div class="score-fields">
    <div>
      <label>
        "Faction"
        <select value={edit @draft.faction} required>
          <option value="">"Choose…"</option>
          for faction in Faction.all { <option value={faction.name}>{faction.title}</option> }
        </select>
      </label>
    </div>
    <Field
      label="Gain or loss"
      type="number"
      placeholder="3, or -3"
      value={edit @draft.points}
      required
    />
    <div>
      <label>
        "Place"
        <select value={edit @draft.place}>
          for place in Place.all { <option value={place.name}>{place.title}</option> }
          <option value="">"No one place"</option>
        </select>
      </label>
    </div>
    <SessionDaySelect label="Day" day={edit @draft.day} session={session}/>
  </div>
  <label><input type="checkbox" checked={edit @draft.is_secret}/>"Secret from players"</label>
}

pub view SessionDaySelect(label: Str, edit day: Draft<Day>, session: Session) {
  <div>
    <label>
      {label}
      <select value={edit @day} required>
        for choice in session.first_day..=session.last_day {
          <option value={choice}>{calendar.short_date(choice)}</option>
        }
      </select>
    </label>
  </div>
}
