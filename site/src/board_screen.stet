// The board: a column of names and numerals, with the date beneath.
import ../../share/calendar { Day }
import ../../share/standings
import ../../share/standings { Standing }
import ../../src/account
import ../../src/story { Event }
import ./date_control { DateControl, ViewpointSelect, day_shown }
import ./layout { Shell }
import ./score_views { FactionName, numeral, signed }

view BoardScreen(edit day: Int? = none, edit party: Int? = none) at "/" in Shell {
  live me = await Server.account.me()
  live known = await Server.story.so_far(@party)
  live shown = day_shown(@known, @day)
  live scores = @known.events.map(event => event.score)
  live secrets = @known.events.filter(it => is_hidden_on(it, @shown)).map(it => it.score)

  <title>"Standings"</title>
  <main class="board">
    <h1>
      if @known.party is some(name) {
        "Standings, as {name} know them"
      } else {
        "Standings, secrets and all"
      }
    </h1>
    <ol class="standings" aria-label="Standings">
      for row in standings.ranking(@scores, @shown) {
        <StandingRow row={row} in_secret={standings.standing(@secrets, row.faction, @shown)}/>
      }
    </ol>
    if @known.bookmarks.is_empty() {
      <div class="empty">
        <p>
          "The story hasn't begun. The calendar starts to move once a session has been recorded."
        </p>
        if @me.is_organizer { <a class="button" href="/parties">"Set up the parties"</a> }
      </div>
    } else {
      <DateControl known={@known} chosen={edit @day}/>
    }
    if @me.is_game_master { <ViewpointSelect party={edit @party}/> }
  </main>
}

fn is_hidden_on(entry: Event, day: Day) -> Bool {
  entry.score.is_secret and entry.exposures.all(it => it.day > day)
}

view StandingRow(row: Standing, in_secret: Int) {
  <li>
    <div>
      <FactionName faction={row.faction}/>
      <small>
        if row.places.size > 3 {
          "Holds {row.places.size} places"
        } else if not row.places.is_empty() {
          "Holds {row.places.map(place => place.title).join(", ")}"
        }
        if not row.places.is_empty() and in_secret != 0 { " · " }
        if in_secret != 0 { <em>"{signed(in_secret)} in secret"</em> }
      </small>
    </div>
    <strong>{numeral(row.total)}</strong>
  </li>
}
