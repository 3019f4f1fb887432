// The parties, and who runs each.
import editing { Draft }
import icons { Icon }
import widgets/dialog
import ../../src/account
import ../../src/parties { Details, ListedParty }
import ./layout { Field, FormButtons, Shell }

view PartiesScreen() at "/parties" in Shell {
  live me = await Server.account.me()
  live listed = await Server.parties.list()
  var is_adding = false

  <title>"Parties"</title>
  <main class="flow">
    <header>
      <hgroup><h1>"Parties"</h1><p>"Who runs each table, and who sits at it."</p></hgroup>
      <a class="button" href="/people">"People"</a>
      if @me.is_organizer {
        <button class="primary" on.click={@is_adding = true}>
          <Icon name={icons.plus}/>"Add a party"
        </button>
      }
    </header>
    if @listed.is_empty() {
      <p class="empty">
        "There are no parties yet. The organizer adds them, and gives each a game master."
      </p>
    }
    <div class="cards">
      for party in @listed { <PartyCard party={party} may_edit={@me.is_organizer}/> }
    </div>
    if @is_adding { <NewPartyDialog on.close={@is_adding = false}/> }
  </main>
}

view PartyCard(party: ListedParty, may_edit: Bool) {
  var is_editing = false

  <article class="card stack party">
    <header class="row">
      <hgroup><h2>{party.details.name}</h2><p>"Run by {party.game_master}"</p></hgroup>
      if may_edit {
        <button
          class="ghost small end"
          aria-label="Edit {party.details.name}"
          on.click={@is_editing = true}
        >
          "Edit"
        </button>
      }
    </header>
    if @is_editing {
      <EditPartyDialog party={party} on.close={@is_editing = false}/>
    }
  </article>
}

view NewPartyDialog(on.close) {
  var draft = Draft<Details>.blank()

  <dialog.Dialog aria-label="New party" on.close={on.close()}>
    <form
      edits={edit @draft}
      key={0}
      on.submit={
        await Server.parties.add(form)
        on.close()
      }
    >
      <h2>"New party"</h2>
      <PartyFields draft={edit @draft}/>
      <FormButtons on.cancel={on.close()}/>
    </form>
  </dialog.Dialog>
}

view EditPartyDialog(party: ListedParty, on.close) {
  var draft = Draft.of(party.details)

  <dialog.Dialog aria-label="Edit party" on.close={on.close()}>
    <form
      edits={edit @draft}
      key={party.id}
      on.submit={
        await Server.parties.update(party.id, form)
        on.close()
      }
    >
      <h2>"Edit party"</h2>
      <PartyFields draft={edit @draft}/>
      <p class="muted">"A new game master takes over all of the party's sessions."</p>
      <FormButtons on.cancel={on.close()}/>
    </form>
  </dialog.Dialog>
}

view PartyFields(edit draft: Draft<Details>) {
  live game_masters = Server.parties.game_masters()

  <Field label="Name" value={edit @draft.name} required autofocus/>
  if @game_masters is some(people) {
    <label>
      "Game master"
      <select value={edit @draft.game_master_id} required>
        <option value="">"Choose…"</option>
        for person in people { <option value={person.id}>{person.name}</option> }
      </select>
    </label>
    <small class="muted">"Someone missing? Make them a game master under People."</small>
  }
}
