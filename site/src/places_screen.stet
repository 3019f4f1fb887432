// Who holds each place on the chosen day, who is close behind, and how it has changed hands.
import ../../share/calendar
import ../../share/calendar { Day, Month }
import ../../share/standings
import ../../share/standings { Score }
import ../../share/world { Faction, Place }
import ../../src/account
import ../../src/story
import ./date_control { DateControl, ViewpointSelect, day_shown }
import ./layout { Shell }
import ./map { MapOfHolders }
import ./score_views { FactionName, numeral }

view PlacesScreen(edit day: Int? = none, edit party: Int? = none) at "/places" in Shell {
  live me = await Server.account.me()
  live known = await Server.story.so_far(@party)
  live shown = day_shown(@known, @day)
  live scores = @known.events.map(event => event.score)

  <title>"Places"</title>
  <main class="flow">
    <header>
      <hgroup>
        <h1>"Places"</h1>
        <p>
          "A faction holds a place while it has at least {standings.least_to_hold} points there, and more than any other."
        </p>
      </hgroup>
    </header>
    <div class="atlas">
      <div class="stack">
        <MapOfHolders scores={@scores} day={@shown}/>
        if not @known.bookmarks.is_empty() { <DateControl known={@known} chosen={edit @day}/> }
        if @me.is_game_master { <ViewpointSelect party={edit @party}/> }
      </div>
      <ul class="places">
        for place in Place.all {
          <PlaceRow
            place={place}
            scores={@scores}
            first_day={@known.first_day}
            last_day={@known.last_day}
            day={@shown}
          />
        }
      </ul>
    </div>
    <section>
      <h2>"The factions"</h2>
      <dl class="factions">
        for faction in Faction.all {
          <div><dt><FactionName faction={faction}/></dt><dd>{faction.about}</dd></div>
        }
      </dl>
    </section>
    <section>
      <h2>"The calendar"</h2>
      <p class="muted">
        "The Lantern Order counts eight months of thirty days. Each feast falls on the first of its month."
      </p>
      <dl class="months">
        for month in Month.all {
          <div><dt>{month.title}</dt><dd>{month.feast else "Early {month.season.name}"}</dd></div>
        }
      </dl>
    </section>
  </main>
}

view PlaceRow(place: Place, scores: [Score], first_day: Day, last_day: Day, day: Day) {
  live reigns = standings.reigns(scores, place, first_day, last_day)
  live contenders = standings.contenders(scores, place, day)
  live day_count = F64(last_day - first_day + 1)

  <li>
    <header><h2>{place.title}</h2><small>{place.about}</small></header>
    <div class="reigns" aria-hidden="true">
      for reign in @reigns key reign.first_day {
        <span
          class="of-{reign.holder?.name else "nobody"}"
          data-tip="{reign.holder?.title else "Nobody"}, {calendar.span(reign.first_day, reign.last_day)}"
          style.--days="{reign.last_day - reign.first_day + 1}"
        ></span>
      }
      <i style.left="{100.0 * (F64(day - first_day) + 0.5) / @day_count}%"></i>
    </div>
    <p class="contenders">
      if @contenders.is_empty() { <small>"Nobody has any influence here."</small> }
      for (faction, amount) in @contenders key faction {
        <span><FactionName faction={faction}/> " " <b>{numeral(amount)}</b></span>
      }
    </p>
  </li>
}
