// Each party's sessions. A player gets only their own party's.
import icons { Icon }
import ../../share/calendar
import ../../src/sessions { Journal }
import ./layout { Shell }
import ./session_forms { NewSessionDialog }
import ./timeline { Timeline }

view SessionsScreen() at "/sessions" in Shell {
  live journals = await Server.sessions.journals()

  <title>"Sessions"</title>
  <main class="flow">
    <header>
      <hgroup><h1>"Sessions"</h1><p>"What has been played, and when in the story."</p></hgroup>
    </header>
    if @journals.is_empty() { <p class="empty">"There are no parties yet."</p> }
    <Timeline journals={@journals}/>
    <div class="cards">
      // A game master's own parties come first.
      for journal in @journals.sorted_by(it => not it.may_amend) {
        <JournalCard journal={journal}/>
      }
    </div>
  </main>
}

const sessions_at_first = 5

view JournalCard(journal: Journal) {
  var shows_all = false
  live folded = if @shows_all { 0 } else { max(0, journal.sessions.size - sessions_at_first) }
  var is_adding = false

  <div class="card stack journal">
    <header class="row">
      <hgroup>
        <h2>{journal.name}</h2>
        <p>"Run by {journal.game_master} · now at {calendar.date(journal.today)}"</p>
      </hgroup>
      if journal.may_amend {
        <button
          class="primary small end"
          aria-label="New session for {journal.name}"
          on.click={@is_adding = true}
        >
          <Icon name={icons.plus}/>"New session"
        </button>
      }
    </header>
    if journal.sessions.is_empty() { <p class="muted">"They haven't played yet."</p> }
    <ol class="list">
      for listed in journal.sessions[@folded..].reversed() {
        session = listed.session
        <li>
          <span class="numeral">"{listed.id.number}"</span>
          <div>
            <a href="/sessions/{listed.id.party}/{listed.id.number}">{session.title}</a>
            <small>
              "{calendar.span(session.first_day, session.last_day)} · {session.places.map(it => it.title).join(", ")}"
            </small>
          </div>
        </li>
      }
    </ol>
    if @folded > 0 {
      <button class="ghost small" on.click={@shows_all = true}>
        "Show {@folded.with_noun("earlier session", "earlier sessions")}"
      </button>
    }
    if @is_adding {
      <NewSessionDialog journal={journal} on.close={@is_adding = false}/>
    }
  </div>
}
