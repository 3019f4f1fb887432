// One session.
import calls
import router
import widgets/dialog
import ../../share/calendar
import ../../src/account
import ../../src/session { SessionId }
import ../../src/sessions { Holding, ListedSession }
import ../../src/story { Event }
import ./closing_views { ClosingStatus }
import ./exposure_ledger { ExposureLedger }
import ./exposure_views { EventText }
import ./history_views { OverturnNotice, SessionHistory }
import ./layout { Shell }
import ./ledger { Ledger }
import ./score_views { ChangeOfHands, FactionName }
import ./session_forms { AmendSessionDialog }

view SessionScreen(party: Int, number: Int) at "/sessions/{party}/{number}" in Shell {
  live me = await Server.account.me()
  live found = await Server.sessions.one(SessionId { party, number })
  live session = @found.listed.session

  <title>{@session.title}</title>
  <main class="flow reading">
    <header>
      <hgroup>
        <h1>{@session.title}</h1>
        <p>
          "{@found.party}, session {number} · {calendar.span(@session.first_day, @session.last_day)}"
        </p>
      </hgroup>
      if @found.may_amend {
        <SessionButtons listed={@found.listed} may_delete={@found.may_delete}/>
      }
    </header>
    if @me.is_game_master {
      <ClosingStatus listed={@found.listed} is_organizer={@me.is_organizer}/>
    }
    if not @session.recap.is_blank() { <p class="recap">{@session.recap}</p> }
    <Holdings holdings={@found.holdings}/>
    if @me.is_game_master { <OverturnNotice session={@found.listed.id}/> }
    <section>
      <h2>"Gains and losses"</h2>
      if @me.is_game_master {
        <Ledger listed={@found.listed} may_amend={@found.may_amend}/>
      } else {
        <KnownEvents events={@found.events}/>
      }
    </section>
    if @me.is_game_master {
      <ExposureLedger listed={@found.listed} may_amend={@found.may_amend}/>
    } else if not @found.exposed.is_empty() {
      <section class="exposures">
        <h2>"Secrets that came to light"</h2>
        <KnownEvents events={@found.exposed}/>
      </section>
    }
    if @me.is_game_master { <SessionHistory session={@found.listed.id}/> }
  </main>
}

view Holdings(holdings: [Holding]) {
  <dl class="holdings">
    for holding in holdings {
      <div>
        <dt>{holding.place.title}</dt>
        <dd>
          if holding.before == holding.after {
            <FactionName faction={holding.after}/>
          } else {
            <ChangeOfHands was={holding.before} becomes={holding.after}/>
          }
        </dd>
      </div>
    }
  </dl>
}

view KnownEvents(events: [Event]) {
  if events.is_empty() {
    <p class="empty">"No faction gained or lost, as far as you know."</p>
  }
  <ul class="list entries">
    for i, known in events.sorted_by(it => it.happened_on) key i {
      <li><EventText known={known}/></li>
    }
  </ul>
}

view SessionButtons(listed: ListedSession, may_delete: Bool) {
  live decision = calls.deciding_on(listed)
  var is_amending = false

  <div class="row">
    <button on.click={@is_amending = true}>"Amend session"</button>
    if may_delete {
      <button
        class="ghost"
        on.click={
          if await dialog.confirm(
            "Delete “{listed.session.title}”?",
            accept: "Delete",
            is_destructive: true,
          ) {
            await Server.sessions.remove(@decision.seen)
            router.push("/sessions")
          }
        }
      >
        "Delete session"
      </button>
    }
  </div>
  if @is_amending {
    <AmendSessionDialog listed={listed} on.close={@is_amending = false}/>
  }
}
