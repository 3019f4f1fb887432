// The forms that score an entry and amend one.
import editing { Draft }
import widgets/dialog
import ../../share/calendar
import ../../share/standings { Score }
import ../../share/world { Faction, Place }
import ../../src/entries { ListedEntry }
import ../../src/session { Session }
import ../../src/sessions { ListedSession }
import ./layout { Field, FormButtons }

pub view NewEntryForm(listed: ListedSession) {
  var draft = Draft<Score>.blank().preset((edit new) => {
    new.day.set(listed.session.last_day)
    new.place.set(listed.session.places.first())
  })

  <form
    class="card"
    aria-label="New entry"
    edits={edit @draft}
    key={listed.id}
    on.submit={
      await Server.entries.add(listed.id, form)
      form.reset()
    }
  >
    <ScoreFields draft={edit @draft} session={listed.session}/>
    <footer><button class="primary">"Add entry"</button></footer>
  </form>
}

pub view AmendEntryDialog(entry: ListedEntry, session: Session, on.close) {
  var draft = Draft.of(entry.score)

  <dialog.Dialog class="roomy" aria-label="Amend entry" on.close={on.close()}>
    <form
      edits={edit @draft}
      key={entry.id}
      on.submit={
        await Server.entries.amend(entry.id, form)
        on.close()
      }
    >
      <h2>"Amend entry"</h2>
      <ScoreFields draft={edit @draft} session={session}/>
      <FormButtons on.cancel={on.close()}/>
    </form>
  </dialog.Dialog>
}

view ScoreFields(edit draft: Draft<Score>, session: Session) {
  // A half-typed secret shouldn't be left on a laptop that players also use.
  <Field
    label="What happened"
    value={edit @draft.note}
    required
    autocomplete="off"
    data-never-store=""
  />
  <div class="score-fields">
    <div>
      <label>
        "Faction"
        <select value={edit @draft.faction} required>
          <option value="">"Choose…"</option>
          for faction in Faction.all { <option value={faction.name}>{faction.title}</option> }
        </select>
      </label>
    </div>
    <Field
      label="Gain or loss"
      type="number"
      placeholder="3, or -3"
      value={edit @draft.points}
      required
    />
    <div>
      <label>
        "Place"
        <select value={edit @draft.place}>
          for place in Place.all { <option value={place.name}>{place.title}</option> }
          <option value="">"No one place"</option>
        </select>
      </label>
    </div>
    <div>
      <label>
        "Day"
        <select value={edit @draft.day} required>
          for day in session.first_day..=session.last_day {
            <option value={day}>{calendar.short_date(day)}</option>
          }
        </select>
      </label>
    </div>
  </div>
  <label><input type="checkbox" checked={edit @draft.is_secret}/>"Secret from players"</label>
}
