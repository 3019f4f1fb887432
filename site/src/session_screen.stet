// One session.
import calls
import router
import widgets/dialog
import ../../share/calendar
import ../../src/account
import ../../src/session { SessionId }
import ../../src/sessions { ListedSession }
import ./history_views { OverturnNotice, SessionHistory }
import ./layout { Shell }
import ./ledger { Ledger }
import ./session_forms { AmendSessionDialog }

view SessionScreen(party: Int, number: Int) at "/sessions/{party}/{number}" in Shell {
  live me = await Server.account.me()
  live found = await Server.sessions.one(SessionId { party, number })
  live session = @found.listed.session

  <title>{@session.title}</title>
  <main class="flow reading">
    <header>
      <hgroup>
        <h1>{@session.title}</h1>
        <p>
          "{@found.party}, session {number} · {calendar.span(@session.first_day, @session.last_day)}"
        </p>
      </hgroup>
      if @found.may_amend { <SessionButtons listed={@found.listed}/> }
    </header>
    if not @session.recap.is_blank() { <p class="recap">{@session.recap}</p> }
    if @me.is_game_master { <OverturnNotice session={@found.listed.id}/> }
    <section>
      <h2>"Gains and losses"</h2>
      if @me.is_game_master {
        <Ledger listed={@found.listed} may_amend={@found.may_amend}/>
      }
    </section>
    if @me.is_game_master { <SessionHistory session={@found.listed.id}/> }
  </main>
}

view SessionButtons(listed: ListedSession) {
  live decision = calls.deciding_on(listed)
  var is_amending = false

  <div class="row">
    <button class="ghost" on.click={@is_amending = true}>"Amend session"</button>
    <button
      class="ghost"
      on.click={
        if await dialog.confirm(
          "Delete “{listed.session.title}”?",
          accept: "Delete",
          is_destructive: true,
        ) {
          await Server.sessions.remove(@decision.seen)
          router.push("/sessions")
        }
      }
    >
      "Delete session"
    </button>
  </div>
  if @is_amending {
    <AmendSessionDialog listed={listed} on.close={@is_amending = false}/>
  }
}
