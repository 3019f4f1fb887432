// The ticket's cases for approving a session's waiting changes in one go.
import calls { Seen }
import test_tabs { BrowserTab, css, wait }
import server/scenarios
import ../share/standings { Note, Score, score, secret }
import ../share/world { Place }
import ./campaign { cast, moths, oars, session_on, set_up_party }
import ./entries
import ./entry { EntryId }
import ./exposures {
  Details, Tables, amend_entry, autumn, embers, entry_of, frost, ice, in_mirefen, longnight,
}
import ./main { play }
import ./rulings
import ./session { Session }
import ./sessions

with scenarios

const reed_entry = EntryId { session: autumn, number: 2 }
const iron_entry = EntryId { session: autumn, number: 3 }
const lantern_secret = EntryId { session: autumn, number: 5 }

fn noted(note: Note, scored: Score) -> Score { Score { ..scored, note } }

// An entry that's later amended or struck has that change's letter as its note.
fn three_sessions() -> Tables {
  people = cast()
  (cy, rae) = set_up_party(people.organizer, ice.party, "Fenwalkers", "cy", "rae")
  _ = people.ann.send(Server.sessions.add(oars, session_on("Autumn", embers(1), embers(3))))
  for scored in [
    score(embers(1), :tide_guild, 6),
    noted("C", score(embers(1), :reed_clans, 6, place: :mirefen)),
    noted("D", score(embers(1), :iron_company, 6, place: :salt_road)),
    score(embers(1), :ashen_court, 6, place: :crown_hill),
    secret(embers(1), :lantern_order, 7, place: :old_light),
  ] {
    people.ann.send(Server.entries.add(autumn, scored))
  }

  _ = cy.send(Server.sessions.add(ice.party, in_mirefen("Ice", frost(5), frost(6))))
  _ = people.bo.send(Server.sessions.add(moths, Session {
    ..session_on("Midwinter", longnight(1), longnight(3)),
    places: [:harbor, :salt_road, :crown_hill, :old_light],
  }))

  Tables { people, cy, rae }
}

fn five_are_waiting() -> Tables {
  tables = three_sessions()
  (ann, cy) = (tables.people.ann, tables.cy)
  ann.send(Server.entries.add(autumn, noted("A", score(embers(2), :gull_runners, 9))))
  wait(1m)
  cy.send(
    Server.entries.add(ice, noted("B", score(frost(5), :lantern_order, 8, place: :crown_hill)))
  )
  wait(1m)
  amend_entry(ann, reed_entry, it => Score { ..it, points: 4 })
  wait(1m)
  ann.send(Server.entries.strike(Seen.of(entry_of(ann, iron_entry))))
  wait(1m)
  ann.send(Server.exposures.add(autumn, lantern_secret, Details { day: embers(3), account: "E" }))
  wait(1m)
  tables
}

// ## Through the page

const in_autumn = "Oars, session 1: Autumn"
const in_ice = "Fenwalkers, session 1: Ice"

// Each group's heading, followed by its cards' letters.
fn groups(tab: BrowserTab) -> List<Text> {
  tab.texts(css(".petitions > h2, .petition .change > :last-child p"))
}

fn menu(tab: BrowserTab) -> List<Text> { tab.texts(css("nav .badge")) }

test "waiting changes are grouped by session, oldest first" with test_tabs {
  play(() => {
    people = five_are_waiting().people
    (organizer, ann) = (people.organizer.open_tab("/rulings"), people.ann.open_tab("/rulings"))
    for tab in [copy organizer, copy ann] {
      expect groups(tab) == [in_autumn, "A", "C", "D", "E", in_ice, "B"] and menu(tab) == ["5"]
    }

    expect ann.count(css("main button, main input")) == 0
    organizer.click("Reject: A")
    expect groups(organizer) == [in_ice, "B", in_autumn, "C", "D", "E"]
  })
}
