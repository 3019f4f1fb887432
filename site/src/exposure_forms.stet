// The dialogs that expose a secret and amend an exposure. Like an entry's, they store nothing on
// the device.
import editing { Draft }
import text_search
import widgets/combobox
import ../../share/calendar
import ../../share/calendar { Day }
import ../../src/entry { EntryId }
import ../../src/exposures { Details, ListedExposure, Secret }
import ../../src/session { Session }
import ../../src/sessions { ListedSession }
import ./entry_forms { Forecast, SessionDaySelect }
import ./exposure_views { ExposureNotes, SubjectText }
import ./layout { Field, FormDialog }
import ./score_views { ScoreText }

pub view NewExposureDialog(listed: ListedSession, on.close) {
  live secrets = Server.exposures.secrets()
  var chosen_id: EntryId? = none
  live chosen = @secrets?.first_where(it => it.id == @chosen_id)

  <FormDialog form_id="new-exposure" label="Expose a secret" is_roomy={true} on.close={on.close()}>
    <h2>"Expose a secret"</h2>
    if @chosen is some(secret) {
      <div class="chosen-secret">
        <SecretText secret={secret}></SecretText>
        <button class="ghost small" on.click={@chosen_id = none}>"Choose another"</button>
      </div>
      <NewExposureForm listed={listed} secret={secret.id} on.close={on.close()}/>
    }

    // If this were removed by a pick, the page would take the search for typing that had been lost.
    if @secrets is some(all) {
      <div class="secret-picker" hidden={@chosen is not none}>
        <SecretPicker
          secrets={all}
          last_day={listed.session.last_day}
          has_focus={@chosen is none}
          on.pick={@chosen_id = value}
        />
        <footer><button on.click={on.close()}>"Cancel"</button></footer>
      </div>
    }
  </FormDialog>
}

// The latest come first, and those that haven't happened by `last_day` come last.
view SecretPicker(secrets: [Secret], last_day: Day, has_focus: Bool, on.pick: EntryId) {
  var typed = ""
  live matches = secrets
    .filter(it => text_search.contains(words_of(it), @typed))
    .sorted_by(it => (it.score.day > last_day, -it.score.day))

  <combobox.Combobox
    aria-label="Which secret"
    placeholder="Search every party's secrets"
    data-never-store=""
    autofocus={has_focus}
    mode={:always_open}
    text={@typed}
    options={@matches}
    disabled={@matches.filter(it => it.score.day > last_day)}
    no_options={
      if secrets.is_empty() { "Nobody has any secrets yet." } else { "No secret matches." }
    }
    popup_class="secret-list"
    on.input={@typed = value}
    on.pick={on.pick(value.id)}
  >
    view row(secret) {
      <SecretText secret={secret}>
        if secret.score.day > last_day { <span class="badge">"After this session"</span> }
      </SecretText>
    }
  </combobox.Combobox>
}

fn words_of(secret: Secret) -> Text {
  score = secret.score
  "{score.note} {score.faction.title} {score.place?.title else ""} {calendar.date(score.day)} {secret.party}"
}

view SecretText(secret: Secret, children: view()) {
  <div class="secret-text">
    <ScoreText score={secret.score}><span>{secret.party}</span> children()</ScoreText>
    <ExposureNotes exposures={secret.exposures} is_linked={false}/>
  </div>
}

view NewExposureForm(listed: ListedSession, secret: EntryId, on.close) {
  var draft = Draft<Details>.blank().preset((edit new) => new.day.set(listed.session.last_day))
  live forecast = Server.exposures.preview(listed.id, none, secret, @draft.day.value())

  <form
    id="new-exposure"
    data-never-store=""
    edits={edit @draft}
    key={listed.id}
    on.submit={
      await Server.exposures.add(listed.id, secret, form)
      await on.close()
    }
  >
    <DetailFields draft={edit @draft} session={listed.session}/>
    <Forecast latest={@forecast} action="Expose it">
      <button type="button" on.click={on.close()}>"Cancel"</button>
    </Forecast>
  </form>
}

pub view AmendExposureDialog(row: ListedExposure, session: Session, on.close) {
  var draft = Draft.of(row.details)
  live forecast =
    Server.exposures.preview(row.id.session, row.id.number, row.subject.id, @draft.day.value())

  // This is as it was when the dialog opened, so that saving can't undo a strike that came since.
  var is_amendment = row.status is :accepted

  <FormDialog form_id="amend-exposure" label="Amend exposure" is_roomy={true} on.close={on.close()}>
    <form
      id="amend-exposure"
      data-never-store=""
      edits={edit @draft}
      key={row.id}
      on.submit={
        if @is_amendment {
          await Server.exposures.amend(row.id, form)
        } else {
          await Server.exposures.enter_again(row.id, form)
        }
        on.close()
      }
    >
      <h2>"Amend exposure"</h2>
      <SubjectText subject={row.subject} says_if_idle={false}/>
      <DetailFields draft={edit @draft} session={session}/>
      <Forecast latest={@forecast} action="Save">
        <button type="button" on.click={on.close()}>"Cancel"</button>
      </Forecast>
    </form>
  </FormDialog>
}

view DetailFields(edit draft: Draft<Details>, session: Session) {
  <Field label="How it came out" value={edit @draft.account} required autofocus autocomplete="off"/>
  <SessionDaySelect label="Day that it came out" day={edit @draft.day} session={session}/>
  <small class="muted">
    "Every party that reaches this day will read the secret, and this account."
  </small>
}
