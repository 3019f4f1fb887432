// Every accepted entry that the reader may know, to search, filter and sort.
import fields
import extra/data_table { DataTable, FilterOption }
import ../../share/calendar
import ../../share/calendar { Day }
import ../../share/world { Faction, Place }
import ../../src/account
import ../../src/story { Event }
import ./date_control { ViewpointSelect }
import ./exposure_views { ExposedBadge, ExposureNotes, Source }
import ./layout { Shell }
import ./score_views { FactionName, PointsFigure, SecretBadge }

data Row {
  position: Int,
  day: Day,
  date: Text,
  note: Text,
  exposures: Text,
  faction: Faction,
  points: Int,
  place: Text,
  party: Text,
}

Row is fields.Fields

fn row_for(position: Int, event: Event) -> Row {
  score = event.score
  Row {
    position,
    day: score.day,
    date: calendar.date(score.day),
    note: score.note,
    exposures: event.exposures.map(it => "Exposed by {it.party}: {it.account}").join(" "),
    faction: score.faction,
    points: score.points,
    place: score.place?.title else "",
    party: event.party,
  }
}

fn columns() -> List<data_table.Column> {
  factions = Faction.all.map(it => FilterOption { value: it.name, label: it.title })
  places = Place.all.map(it => FilterOption { value: it.title, label: it.title })
  [
    data_table.column("note", "What happened", cell_class: "wrap", also_shows: ["exposures"]),
    data_table.column("day", "Day", also_shows: ["date"]),
    data_table.column("faction", "Faction", options: factions),
    data_table.column("points", "Points"),
    data_table.column("place", "Place", options: places),
    data_table.column("party", "Party", filter: true),
  ]
}

view ChronicleScreen(edit party: Int? = none) at "/chronicle" in Shell {
  live me = await Server.account.me()
  live known = await Server.story.so_far(@party)
  live faces_players = @me.is_game_master and @known.party is not none
  live rows = List.filled_by(@known.events.size, i => row_for(i, @known.events[i]))
  live table = data_table.table(@rows, row => "{row.position}", columns(), default_sort: "-day")

  <title>"Chronicle"</title>
  <main class="flow">
    <header>
      <hgroup>
        <h1>"Chronicle"</h1>
        <p>
          if @known.party is none {
            "Every entry that counts, from every party."
          } else {
            "All the news that has reached your party by {calendar.date(@known.today)}."
          }
        </p>
      </hgroup>
      if @me.is_game_master { <ViewpointSelect party={edit @party}/> }
    </header>
    <DataTable table={@table} label="Entries" empty="Nothing has happened yet.">
      view cell(row, field) {
        if @known.events.get(row.position) is some(happened) {
          <Cell happened={happened} field={field} links_session={not @faces_players}/>
        }
      }
    </DataTable>
  </main>
}

view Cell(happened: Event, field: Str, links_session: Bool) {
  score = happened.score

  match field {
    "note" => {
      <span class="note">"{score.note} "</span>
      if score.is_secret { <SecretBadge/> }
      if not happened.exposures.is_empty() {
        <ExposedBadge/>
        if not score.is_secret {
          <small class="exposure-note">"Happened on {calendar.date(happened.happened_on)}"</small>
        }
        <ExposureNotes exposures={happened.exposures} is_linked={links_session}/>
      }
    }
    "day" => "{calendar.date(score.day)}"
    "faction" => <FactionName faction={score.faction}/>
    "points" => <PointsFigure points={score.points}/>
    "place" => <span>{score.place?.title else "—"}</span>
    else => <Source party={happened.party} session={happened.session} is_linked={links_session}/>
  }
}
