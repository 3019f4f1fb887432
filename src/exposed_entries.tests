// A game master is told of every exposure that would send their secret to players.
import calls { Seen }
import test_tabs { BrowserTab, css, wait }
import server/scenarios { TestClient }
import ../share/calendar
import ../share/standings { Score }
import ./campaign { Cast, guild_holds_both, moths, played }
import ./entries
import ./entry { EntryId }
import ./exposures { amend_entry, autumn, embers, entry_of, exposure_in, longnight, midwinter, on }
import ./main { play }
import ./story { Exposed }

with scenarios, test_tabs

const bribe = EntryId { session: autumn, number: 3 }

fn exposed_and_then_struck() -> Cast {
  people = guild_holds_both()
  people.bo.send(Server.exposures.add(midwinter, bribe, on(longnight(1))))
  people.ann.send(Server.entries.strike(Seen.of(entry_of(people.ann, bribe))))
  people
}

fn notes(tab: BrowserTab) -> List<Text> { tab.texts(css(".entries .exposure-note")) }

fn warnings(tab: BrowserTab) -> List<Text> { tab.texts(css("dialog .alert")) }

fn warning(date: Str, party: Str) -> Text {
  "Players get this from {date}, by an exposure that {party} recorded. A different secret needs a new entry."
}

fn has_read(player: TestClient, note: Str) -> Bool {
  player.send(Server.story.so_far(none)).events.any(it => it.score.note == note)
}

test "a struck secret shows its idle exposure, and entering it again warns that players get it" {
  play(() => {
    Cast { ann, pia, quin, .. } = exposed_and_then_struck()
    tab = ann.open_tab("/sessions/1/1")
    expect notes(tab) == [
      "Exposed on 1 Longnight 412 by Moths, session 1: A clerk talks Idle since the entry doesn't count",
    ]

    tab.click("Enter again: A bribe")
    tab.type("What happened", "The duke is alive")
    expect warnings(tab) == [warning("1 Longnight 412", "Moths")]
    tab.click("Secret from players")
    expect warnings(tab).is_empty()
    tab.click("Secret from players")
    tab.click("Save")
    expect has_read(quin, "The duke is alive") and not has_read(pia, "The duke is alive")
    expect notes(tab) == ["Exposed on 1 Longnight 412 by Moths, session 1: A clerk talks"]
  })
}

test "an exposure that has been struck isn't shown or warned of, and sends nothing" {
  play(() => {
    Cast { ann, bo, pia, quin, .. } = exposed_and_then_struck()
    bo.send(Server.exposures.strike(Seen.of(exposure_in(bo, midwinter))))
    tab = ann.open_tab("/sessions/1/1")
    tab.click("Enter again: A bribe")
    tab.type("What happened", "The duke is alive")
    expect notes(tab).is_empty() and warnings(tab).is_empty()
    tab.click("Save")
    expect has_read(ann, "The duke is alive")
    expect not has_read(quin, "The duke is alive") and not has_read(pia, "The duke is alive")
  })
}

// What has become of the secret since it was exposed.
type Fate = kept | struck | made_public | moved_later

type Date = Int where 1 <= it <= 3

test "whatever became of an entry, its form warns of just what players get once it's saved" (
  fate: Fate,
  date: Date,
  is_secret: Bool,
  is_exposed_twice: Bool,
) {
  set_time_limit(5m)
  play(() => {
    Cast { ann, bo, quin, .. } = guild_holds_both()
    if is_exposed_twice { ann.send(Server.exposures.add(autumn, bribe, on(embers(3)))) }
    errand = played(bo, moths, "An errand", embers(2), embers(2))
    bo.send(Server.exposures.add(errand, bribe, on(embers(2))))
    match fate {
      :kept => {}
      :struck => ann.send(Server.entries.strike(Seen.of(entry_of(ann, bribe))))
      :made_public => amend_entry(ann, bribe, it => Score { ..it, is_secret: false })
      :moved_later => amend_entry(ann, bribe, it => Score { ..it, day: embers(3) })
    }

    tab = ann.open_tab("/sessions/1/1")
    expect notes(tab).size == if is_exposed_twice { 2 } else { 1 }
    expect notes(tab).count(it => not it.contains("Idle")) == told(quin, "A bribe").size

    tab.click(if fate is :struck { "Enter again: A bribe" } else { "Amend: A bribe" })
    tab.type("What happened", "The duke is alive")
    tab.type("Day", "{date} Embers")
    if tab.is_checked("Secret from players") != is_secret { tab.click("Secret from players") }
    warned = warnings(tab)
    tab.click("Save")
    expect warned.first()
      == told(quin, "The duke is alive").first().map(it => warning(calendar.date(it.day), it.party))
    expect has_read(quin, "The duke is alive") == (not is_secret or warned.size == 1)
  })
}

// The exposures by which a player has learned of an entry.
fn told(player: TestClient, note: Str) -> List<Exposed> {
  player.send(Server.story.so_far(none)).events.first_where(it => it.score.note == note)?.exposures
    else []
}
