// A game master is told of every exposure that would send their secret to players.
import calls { Seen }
import test_tabs { BrowserTab, css, wait }
import server/scenarios { TestClient }
import ./campaign { Cast, guild_holds_both }
import ./entries
import ./entry { EntryId }
import ./exposures { autumn, entry_of, exposure_in, longnight, midwinter, on }
import ./main { play }
import ./story

with scenarios, test_tabs

const bribe = EntryId { session: autumn, number: 3 }

fn exposed_and_then_struck() -> Cast {
  people = guild_holds_both()
  people.bo.send(Server.exposures.add(midwinter, bribe, on(longnight(1))))
  people.ann.send(Server.entries.strike(Seen.of(entry_of(people.ann, bribe))))
  people
}

fn notes(tab: BrowserTab) -> List<Text> { tab.texts(css(".entries .exposure-note")) }

fn warnings(tab: BrowserTab) -> List<Text> { tab.texts(css("dialog .alert")) }

fn warning(date: Str, party: Str) -> Text {
  "Players get this from {date}, by an exposure that {party} recorded. A different secret needs a new entry."
}

fn has_read(player: TestClient, note: Str) -> Bool {
  player.send(Server.story.so_far(none)).events.any(it => it.score.note == note)
}

test "a struck secret shows its idle exposure, and entering it again warns that players get it" {
  play(() => {
    Cast { ann, pia, quin, .. } = exposed_and_then_struck()
    tab = ann.open_tab("/sessions/1/1")
    expect notes(tab) == [
      "Exposed on 1 Longnight 412 by Moths, session 1: A clerk talks Idle since the entry doesn't count",
    ]

    tab.click("Enter again: A bribe")
    tab.type("What happened", "The duke is alive")
    expect warnings(tab) == [warning("1 Longnight 412", "Moths")]
    tab.click("Secret from players")
    expect warnings(tab).is_empty()
    tab.click("Secret from players")
    tab.click("Save")
    expect has_read(quin, "The duke is alive") and not has_read(pia, "The duke is alive")
    expect notes(tab) == ["Exposed on 1 Longnight 412 by Moths, session 1: A clerk talks"]
  })
}

test "an exposure that has been struck isn't shown or warned of, and sends nothing" {
  play(() => {
    Cast { ann, bo, pia, quin, .. } = exposed_and_then_struck()
    bo.send(Server.exposures.strike(Seen.of(exposure_in(bo, midwinter))))
    tab = ann.open_tab("/sessions/1/1")
    tab.click("Enter again: A bribe")
    tab.type("What happened", "The duke is alive")
    expect notes(tab).is_empty() and warnings(tab).is_empty()
    tab.click("Save")
    expect has_read(ann, "The duke is alive")
    expect not has_read(quin, "The duke is alive") and not has_read(pia, "The duke is alive")
  })
}
