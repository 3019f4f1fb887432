// The parties, and who runs each.
import avatar { Avatar }
import editing { Draft }
import icons { Icon }
import router
import widgets/dialog
import ../../src/account
import ../../src/parties { Details, ListedParty }
import ../../src/sample
import ../../src/seats { Player }
import ./layout { Field, FormButtons, FormDialog, Shell }

view PartiesScreen() at "/parties" in Shell {
  live me = await Server.account.me()
  live listed = await Server.parties.list()
  live players = await Server.seats.players()
  var is_adding = false

  <title>"Parties"</title>
  <main class="flow">
    <header>
      <hgroup><h1>"Parties"</h1><p>"Who runs each table, and who sits at it."</p></hgroup>
      <a class="button" href="/people">"People"</a>
      if @me.is_organizer {
        <button class="primary" on.click={@is_adding = true}>
          <Icon name={icons.plus}/>"Add a party"
        </button>
      }
    </header>
    if @listed.is_empty() {
      <div class="empty">
        <p>"There are no parties yet. The organizer adds them, and gives each a game master."</p>
        if @me.is_organizer {
          <button on.click={await load_sample()}>"Load a sample campaign"</button>
        }
      </div>
    }
    <div class="cards">
      for party in @listed {
        <PartyCard party={party} players={@players} may_edit={@me.is_organizer}/>
      }
    </div>
    if @is_adding { <NewPartyDialog on.close={@is_adding = false}/> }
  </main>
}

fn load_sample() {
  detail = "It has four parties, which you'll run until you hand them over. It can't be unloaded, so it's for trying the app out, or for playing on from."
  if await dialog.confirm("Load the sample campaign?", detail, accept: "Load it") {
    await Server.sample.load()
    router.push("/")
  }
}

view PartyCard(party: ListedParty, players: [Player], may_edit: Bool) {
  var is_editing = false

  <div class="card stack party">
    <header class="row">
      <hgroup><h2>{party.details.name}</h2><p>"Run by {party.game_master}"</p></hgroup>
      if may_edit {
        <button
          class="ghost small end"
          aria-label="Edit {party.details.name}"
          on.click={@is_editing = true}
        >
          "Edit"
        </button>
      }
    </header>
    <Seats party={party} players={players}/>
    if @is_editing {
      <EditPartyDialog party={party} on.close={@is_editing = false}/>
    }
  </div>
}

view Seats(party: ListedParty, players: [Player]) {
  live seated = players.filter(player => player.party == party.id)
  live waiting = players.filter(player => player.party is none)

  if @seated.is_empty() { <p class="muted">"Nobody has a seat yet."</p> }
  <ul class="list" tabindex="-1">
    for player in @seated {
      <li>
        <Avatar name={player.name}/>
        <div><strong>{player.name}</strong><small>{player.email}</small></div>
        if party.may_seat {
          <button
            class="ghost small"
            aria-label="Unseat {player.name}"
            on.click={await Server.seats.remove(party.id, player.id)}
          >
            "Unseat"
          </button>
        }
      </li>
    }
  </ul>
  if party.may_seat and not @waiting.is_empty() {
    <form
      class="seat-form"
      on.submit={
        await Server.seats.add(party.id, form)
        form.reset()
      }
    >
      <select name="player_id" aria-label="Player to seat with {party.details.name}" required>
        <option value="">"{@waiting.size.with_noun("player is", "players are")} waiting…"</option>
        for player in @waiting {
          <option value={player.id}>"{player.name} ({player.email})"</option>
        }
      </select>
      <button aria-label="Seat with {party.details.name}">"Seat"</button>
    </form>
  }
}

view NewPartyDialog(on.close) {
  var draft = Draft<Details>.blank()

  <FormDialog form_id="new-party" label="New party" on.close={on.close()}>
    <form
      id="new-party"
      edits={edit @draft}
      key={0}
      on.submit={
        await Server.parties.add(form)
        on.close()
      }
    >
      <h2>"New party"</h2>
      <PartyFields draft={edit @draft}/>
      <FormButtons on.cancel={on.close()}/>
    </form>
  </FormDialog>
}

view EditPartyDialog(party: ListedParty, on.close) {
  var draft = Draft.of(party.details)

  <FormDialog form_id="edit-party" label="Edit party" on.close={on.close()}>
    <form
      id="edit-party"
      edits={edit @draft}
      key={party.id}
      on.submit={
        await Server.parties.update(party.id, form)
        on.close()
      }
    >
      <h2>"Edit party"</h2>
      <PartyFields draft={edit @draft}/>
      <p class="muted">"A new game master takes over all of the party's sessions."</p>
      <FormButtons on.cancel={on.close()}/>
    </form>
  </FormDialog>
}

view PartyFields(edit draft: Draft<Details>) {
  live game_masters = Server.parties.game_masters()

  <Field label="Name" value={edit @draft.name} required autofocus/>
  if @game_masters is some(people) {
    <label>
      "Game master"
      <select value={edit @draft.game_master_id} required>
        <option value="">"Choose…"</option>
        for person in people { <option value={person.id}>{person.name}</option> }
      </select>
    </label>
    <small class="muted">"Someone missing? Make them a game master under People."</small>
  }
}
