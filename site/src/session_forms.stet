// The dialogs that record a session and amend one.
import editing { Draft }
import router
import ../../share/calendar
import ../../share/calendar { Day }
import ../../share/world { Place }
import ../../src/session { Session }
import ../../src/sessions { Journal, ListedSession }
import ./closing_views { ClosingWarning }
import ./day_field { DayField }
import ./layout { Field, FormButtons, FormDialog }

pub view NewSessionDialog(journal: Journal, on.close) {
  var draft = Draft<Session>.blank().preset((edit new) => {
    new.first_day.set(journal.today)
    new.last_day.set(journal.today)
  })

  <FormDialog form_id="new-session" label="New session" is_roomy={true} on.close={on.close()}>
    <form
      id="new-session"
      edits={edit @draft}
      key={journal.party}
      on.submit={
        id = await Server.sessions.add(journal.party, form)
        router.push("/sessions/{id.party}/{id.number}")
      }
    >
      <h2>"A new session for {journal.name}"</h2>
      <SessionFields
        draft={edit @draft}
        reached={if journal.sessions.is_empty() { none } else { journal.today }}
      />
      <ClosingWarning party={journal.party}/>
      <FormButtons on.cancel={on.close()}/>
    </form>
  </FormDialog>
}

pub view AmendSessionDialog(listed: ListedSession, on.close) {
  var draft = Draft.of(listed.session)

  <FormDialog form_id="amend-session" label="Amend session" is_roomy={true} on.close={on.close()}>
    <form
      id="amend-session"
      edits={edit @draft}
      key={listed.id}
      on.submit={
        await Server.sessions.amend(listed.id, form)
        on.close()
      }
    >
      <h2>"Amend session {listed.id.number}"</h2>
      <SessionFields draft={edit @draft} reached={listed.session.last_day}/>
      <FormButtons on.cancel={on.close()}/>
    </form>
  </FormDialog>
}

// `reached` is a day that the players are known to have got to.
view SessionFields(edit draft: Draft<Session>, reached: Day?) {
  <Field label="Title" value={edit @draft.title} required autofocus/>
  <div class="pair">
    <DayField
      name="First day"
      draft={edit @draft.first_day}
      on.pick={if (@draft.last_day.value() else 0) < value { @draft.last_day.set(value) }}
    />
    <DayField name="Last day" draft={edit @draft.last_day} on.pick={}/>
  </div>
  if @draft.last_day.value() is some(last_day) {
    <small class="muted">
      "Once it's saved, your players can read every public entry and exposed secret up to {calendar.date(last_day)}."
    </small>
    if reached is some(day) and last_day - day > calendar.days_in_month {
      <p class="alert warning">
        "That's {last_day - day} days on. Check the month and the year, since what players have read can't be taken back."
      </p>
    }
  }
  <fieldset class="choices" form-part={edit @draft.places}>
    <legend>"Where did it matter who was in charge?"</legend>
    for place in Place.all {
      <label>
        <input type="checkbox" value={place} checked={edit @draft.places}/>{place.title}
      </label>
    }
  </fieldset>
  <small class="muted">
    "No other party can change who held those places on these days without a ruling."
  </small>
  <label>"Recap, for your players" <textarea rows="3" value={edit @draft.recap}></textarea></label>
}
