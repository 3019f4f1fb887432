// The ticket's cases for approving a session's waiting changes in one go.
import calls { ExportCall, Seen }
import tasks
import test_tabs { BrowserTab, becomes_true, css }
import server/scenarios { TestClient, wait }
import ../share/standings { Note, Score, holder, ranking, score, secret }
import ../share/world { Faction, Place }
import ./campaign {
  Cast, cast, guild_holds_both, moths, oars, played, send_from_autumn, session_on, set_up_party,
}
import ./entries
import ./entry { EntryId }
import ./exposures {
  Details, Tables, amend_entry, autumn, embers, entry_of, frost, ice, in_mirefen, longnight,
  midwinter,
}
import ./fact { Fact }
import ./history
import ./main { play }
import ./petitions { Petition }
import ./rulings { Tally }
import ./session { Session }
import ./sessions
import ./story
import ./closings

with scenarios

const reed_entry = EntryId { session: autumn, number: 2 }
const iron_entry = EntryId { session: autumn, number: 3 }
const lantern_secret = EntryId { session: autumn, number: 5 }

fn noted(note: Note, scored: Score) -> Score { Score { ..scored, note } }

// An entry that's later amended or struck has that change's letter as its note.
fn three_sessions() -> Tables {
  people = cast()
  (cy, rae) = set_up_party(people.organizer, ice.party, "Fenwalkers", "cy", "rae")
  _ = people.ann.send(Server.sessions.add(oars, session_on("Autumn", embers(1), embers(3))))
  for scored in [
    score(embers(1), :tide_guild, 6),
    noted("C", score(embers(1), :reed_clans, 6, place: :mirefen)),
    noted("D", score(embers(1), :iron_company, 6, place: :salt_road)),
    score(embers(1), :ashen_court, 6, place: :crown_hill),
    secret(embers(1), :lantern_order, 7, place: :old_light),
  ] {
    people.ann.send(Server.entries.add(autumn, scored))
  }

  _ = cy.send(Server.sessions.add(ice.party, in_mirefen("Ice", frost(5), frost(6))))
  _ = people.bo.send(Server.sessions.add(moths, Session {
    ..session_on("Midwinter", longnight(1), longnight(3)),
    places: [:harbor, :salt_road, :crown_hill, :old_light],
  }))

  Tables { people, cy, rae }
}

fn five_are_waiting() -> Tables {
  tables = three_sessions()
  (ann, cy) = (tables.people.ann, tables.cy)
  ann.send(Server.entries.add(autumn, noted("A", score(embers(2), :gull_runners, 9))))
  wait(1m)
  cy.send(
    Server.entries.add(ice, noted("B", score(frost(5), :lantern_order, 8, place: :crown_hill)))
  )
  wait(1m)
  amend_entry(ann, reed_entry, it => Score { ..it, points: 4 })
  wait(1m)
  ann.send(Server.entries.strike(Seen.of(entry_of(ann, iron_entry))))
  wait(1m)
  ann.send(Server.exposures.add(autumn, lantern_secret, Details { day: embers(3), account: "E" }))
  wait(1m)
  tables
}

fn cards(who: TestClient) -> List<Petition> {
  who.send(Server.rulings.waiting()).map(it => it.petition)
}

// The button's request, from a page that shows what's waiting now.
fn button(who: TestClient) -> ExportCall<Tally> {
  shown = cards(who).filter(it => it.id.session == autumn)
  Server.rulings.approve_all(autumn, Seen.of(shown), "Fair enough")
}

fn letter(was: Fact?, fact: Fact?) -> Text {
  match (fact else was) else never {
    :score(scored) => scored.note
    :exposure(exposure) => exposure.account
  }
}

fn waiting(who: TestClient) -> Text { cards(who).map(it => letter(it.was, it.fact)).join("") }

// Newest first.
fn ruled(who: TestClient) -> Text {
  who.send(Server.history.rulings()).map(it => letter(it.was, it.fact)).join("")
}

// On 3 Longnight.
fn board(who: TestClient) -> List<(Faction, Int, List<Place>)> {
  scores = who.send(Server.story.so_far(none)).events.map(it => it.score)
  ranking(scores, longnight(3)).map(it => (it.faction, it.total, it.places))
}

const all_approved: List<(Faction, Int, List<Place>)> = [
  (:gull_runners, 9, [:harbor]),
  (:lantern_order, 7, [:old_light]),
  (:ashen_court, 6, [:crown_hill]),
  (:tide_guild, 6, []),
  (:reed_clans, 4, []),
  (:iron_company, 0, []),
]

test "a session's changes are approved oldest first, and no other's, whatever is sent" {
  play(() => {
    Cast { organizer, quin, .. } = five_are_waiting().people
    twice_over = cards(organizer).reversed() + cards(organizer)
    expect organizer.send(Server.rulings.approve_all(autumn, Seen.of(twice_over), ""))
      == Tally { approved: 4, left_waiting: 0 }
    expect (ruled(organizer), waiting(organizer)) == ("EDCA", "B") and board(quin) == all_approved
  })
}

test "no change is ruled on twice, when two presses race a withdrawal" {
  play(() => {
    Cast { organizer, ann, .. } = five_are_waiting().people
    (press, withdrawal) = (button(organizer), Server.rulings.withdraw(Seen.of(cards(ann)[2])))
    simulate(only: [], () => {
      settled = tasks.map_index(3, i => {
        if i < 2 { return organizer.send(press).approved }
        if ann.post_call(withdrawal).status() < 300 { 1 } else { 0 }
      })

      expect settled.sum() == 4 and waiting(ann) == "B"
      expect ruled(ann) == if settled[2] == 1 { "EDA" } else { "EDCA" }
    })
  })
}

test "the changes are approved together and once, even if the server crashes" {
  play(() => {
    organizer = five_are_waiting().people.organizer
    (press, same_call) = (button(organizer), organizer.with_header("idempotency-key", "the-press"))
    _ = simulate(() => same_call.post_call(press))
    expect same_call.send(press) == Tally { approved: 4, left_waiting: 0 }
    expect organizer.send(press) == Tally { approved: 0, left_waiting: 0 }
    expect (ruled(organizer), waiting(organizer)) == ("EDCA", "B")
  })
}

test "a change that was ruled on meanwhile is passed over, and none that's unseen is approved" {
  play(() => {
    Cast { organizer, ann, .. } = five_are_waiting().people
    (press, shown) = (button(organizer), cards(organizer))
    organizer.send(Server.rulings.rule(Seen.of(shown[0]), each(true, false), ""))
    ann.send(Server.rulings.withdraw(Seen.of(shown[2])))
    amend_entry(ann, reed_entry, it => Score { ..it, points: 4 })
    wait(1m)
    ann.send(Server.entries.add(autumn, noted("F", score(embers(2), :reed_clans, 20))))
    expect organizer.send(press) == Tally { approved: 2, left_waiting: 0 }
    expect (ruled(ann), waiting(ann)) == ("EDA", "BCF")
  })
}

test "a game master or a player is refused the button's request" {
  play(() => {
    Cast { organizer, ann, pia, .. } = five_are_waiting().people
    press = button(organizer)
    expect ann.send(press) fails e and e.message == "Only an organizer can do that."
    expect pia.send(press) fails e and e.message == "You don't have permission to do that."
    expect waiting(organizer) == "ABCDE"
  })
}

// ## Only on the consequences that were shown

test "a change whose card is out of date is left waiting" {
  play(() => {
    Cast { organizer, ann, bo, .. } = five_are_waiting().people
    press = button(organizer)
    is_new_session = each(true, false)
    if is_new_session {
      _ = played(bo, moths, "The hangover", longnight(4), longnight(4))
    } else {
      amend_entry(ann, lantern_secret, it => Score { ..it, points: 8 })
    }

    expect organizer.send(press) == Tally { approved: 3, left_waiting: 1 }
    expect waiting(ann) == if is_new_session { "AB" } else { "BE" }
  })
}

// Sends these for a ruling from Autumn, as A and B, and then strikes the Iron Company's entry.
fn send_both(ann: TestClient, older: Score, newer: Score) {
  for scored in [noted("A", older), noted("B", newer)] {
    ann.send(Server.entries.add(autumn, scored))
    wait(1m)
  }

  ann.send(Server.entries.strike(Seen.of(entry_of(ann, iron_entry))))
  expect waiting(ann) == "ABD"
}

test "of two changes that together overturn a session that no card named, the second waits" {
  play(() => {
    Cast { organizer, ann, bo, .. } = three_sessions().people
    spring = played(bo, moths, "Spring", 240, 240)
    bo.send(Server.entries.add(spring, score(240, :tide_guild, 10)))
    send_both(ann, score(embers(2), :gull_runners, 9), score(embers(2), :gull_runners, 9))
    expect organizer.send(button(organizer)) == Tally { approved: 2, left_waiting: 1 }
    expect ruled(ann) == "DA" and bo.send(Server.history.overturning(spring)).is_empty()
    expect cards(ann).map(it => it.affected.map(named => named.title)) == [["Spring"]]
  })
}

test "so does one that would give a place to another holder, or on another day, than was shown" {
  play(() => {
    Cast { organizer, ann, bo, .. } = three_sessions().people
    bo.send(Server.entries.add(midwinter, score(longnight(3), :tide_guild, 10)))
    rival = each(Faction.reed_clans, :gull_runners)
    send_both(ann, score(embers(2), :gull_runners, 9), score(embers(2), rival, 9))
    expect organizer.send(button(organizer)) == Tally { approved: 2, left_waiting: 1 }
    expect waiting(ann) == "B"
  })
}

test "or for more days than was shown" {
  play(() => {
    Cast { organizer, ann, bo, .. } = guild_holds_both()
    bo.send(Server.entries.add(midwinter, score(longnight(3), :tide_guild, 8)))
    send_from_autumn(ann, [score(embers(2), :tide_guild, -5), score(embers(2), :gull_runners, 10)])
    expect organizer.send(button(organizer)) == Tally { approved: 1, left_waiting: 1 }
    expect harbor_holders(ann) == [none, none, :tide_guild]
  })
}

test "and one that players would see, when its card said that it was in secret" {
  play(() => {
    Cast { organizer, ann, .. } = three_sessions().people
    ann.send(Server.entries.add(autumn, secret(embers(1), :gull_runners, 4)))
    ann.send(Server.entries.add(autumn, secret(embers(1), :tide_guild, -1)))
    send_both(ann, score(embers(2), :tide_guild, -2), score(embers(2), :gull_runners, 5))
    expect cards(ann)[1].affected[0].handovers.map(it => (it.becomes, it.is_secret))
      == [(:gull_runners, true)]
    expect organizer.send(button(organizer)) == Tally { approved: 2, left_waiting: 1 }
    expect waiting(ann) == "B"
  })
}

test "a change that an older one leaves less to do is approved, and names what it did overturn" {
  play(() => {
    Cast { organizer, ann, .. } = three_sessions().people
    rival = each(Faction.reed_clans, :gull_runners)
    send_both(ann, score(embers(2), :gull_runners, 9), score(embers(2), rival, 12))
    expect organizer.send(button(organizer)) == Tally { approved: 3, left_waiting: 0 }
    :ruled(verdict) = ann.send(Server.history.rulings())[1].ending else never
    expect verdict.affected.flat_map(it => it.handovers).map(it => (it.was, it.becomes))
      == if rival is :reed_clans { [(:gull_runners, :reed_clans)] } else { [] }
  })
}

test "so is one whose days are all on its card, however the card's lines divide them" {
  play(() => {
    Cast { organizer, ann, bo, .. } = guild_holds_both()

    // The older change either joins the newer one's two lines, or takes two days off its one.
    (own, older) = each(
      (score(longnight(3), :iron_company, 7), score(embers(2), :gull_runners, 9)),
      (score(longnight(3), :tide_guild, 4), score(embers(2), :reed_clans, 9)),
    )

    bo.send(Server.entries.add(midwinter, own))
    send_from_autumn(ann, [older, score(embers(2), :reed_clans, 12)])
    expect organizer.send(button(organizer)) == Tally { approved: 2, left_waiting: 0 }
    expect harbor_holders(ann) == [:reed_clans, :reed_clans, :reed_clans]
  })
}

test "an exposure is approved after a change to its secret, unless it would then upset another place" {
  play(() => {
    Cast { organizer, ann, quin, .. } = three_sessions().people
    place = each(none, some(Place.crown_hill))
    match place {
      some(_) => amend_entry(ann, lantern_secret, it => Score { ..it, place })
      none => ann.send(Server.entries.strike(Seen.of(entry_of(ann, lantern_secret))))
    }

    wait(1m)
    ann.send(Server.exposures.add(autumn, lantern_secret, Details { day: embers(3), account: "E" }))
    before = board(quin)
    expect organizer.send(button(organizer)).approved == if place is none { 2 } else { 1 }
    expect waiting(ann) == (if place is none { "" } else { "E" }) and board(quin) == before
  })
}

// ## Through the page

const in_autumn = "Oars, session 1: Autumn"
const in_ice = "Fenwalkers, session 1: Ice"

// Each group's heading, followed by its cards' letters.
fn groups(tab: BrowserTab) -> List<Text> {
  tab.texts(css(".petitions > h2, .petition .change > :last-child p"))
}

fn menu(tab: BrowserTab) -> List<Text> { tab.texts(css("nav .badge")) }

test "waiting changes are grouped by session, oldest first" with test_tabs {
  play(() => {
    people = five_are_waiting().people
    (organizer, ann) = (people.organizer.open_tab("/rulings"), people.ann.open_tab("/rulings"))
    for tab in [copy organizer, copy ann] {
      expect groups(tab) == [in_autumn, "A", "C", "D", "E", in_ice, "B"] and menu(tab) == ["5"]
    }

    expect ann.count(css("main button, main input")) == 0
    expect organizer.texts(css(".approve-all button")) == ["Approve all 4"]
    expect organizer.count(css(".petition button")) == 10
  })
}

const reason_field = "Reason for all of these (optional)"

test "one press approves the group, and each approval is a ruling of its own" with test_tabs {
  play(() => {
    Tables { people, cy, .. } = five_are_waiting()
    tab = people.organizer.open_tab("/rulings")
    tab.type(reason_field, "Fair enough")
    tab.click("Approve all 4")
    expect tab.is_visible("Approved 4 changes.") and board(people.quin) == all_approved
    expect groups(tab) == [in_ice, "B"] and menu(tab) == ["1"]

    verdict: Text = "Approved by Organizer: “Fair enough”"
    expect tab.texts(css(".verdict > p")) == List.filled(4, verdict)
    overturning = css(".overturned .change > :last-child p")
    expect people.bo.open_tab("/sessions/2/1").texts(overturning) == ["E", "D", "A"]
    expect cy.open_tab("/sessions/3/1").texts(overturning) == ["C"]

    ann = people.ann.open_tab("/sessions/1/1")
    ann.click("History (9 changes)")
    expect ann.texts(css(".history .verdict > p")) == List.filled(4, verdict)
    for id in [autumn, midwinter, ice] {
      expect cy.send(Server.closings.still_open(id.party)).map(it => it.id) == [id]
    }
  })
}

test "after one is rejected on its own card, the button approves the rest" with test_tabs {
  play(() => {
    people = five_are_waiting().people
    tab = people.organizer.open_tab("/rulings")
    tab.click("Reject: A")
    expect groups(tab) == [in_ice, "B", in_autumn, "C", "D", "E"]
    tab.click("Approve all 3")
    expect tab.is_visible("Approved 3 changes.") and groups(tab) == [in_ice, "B"]
    expect board(people.quin) == [
      (:lantern_order, 7, [:old_light]),
      (:ashen_court, 6, [:crown_hill]),
      (:tide_guild, 6, [:harbor]),
      (:reed_clans, 4, []),
      (:gull_runners, 0, []),
      (:iron_company, 0, []),
    ]
  })
}

test "a change that's withdrawn while the request is on its way stays withdrawn" with test_tabs {
  play(() => {
    Cast { organizer, ann, quin, .. } = five_are_waiting().people
    tab = organizer.open_tab("/rulings")
    tab.set_network(:late_request(2s))
    tab.click("Approve all 4")
    ann.send(Server.rulings.withdraw(Seen.of(cards(ann)[2])))
    tab.set_network(:ok)
    expect becomes_true(10s, () => tab.is_visible("Approved 3 changes."))
    expect board(quin).has((:reed_clans, 6, [:mirefen]))
    expect (ruled(ann), waiting(ann)) == ("EDA", "B")
    expect ann.send(Server.history.of_session(autumn)).count(it => it.ending is :withdrawn) == 1
  })
}

test "if the reply is lost and it's sent again, there are four rulings" with test_tabs {
  play(() => {
    organizer = five_are_waiting().people.organizer
    tab = organizer.open_tab("/rulings")
    tab.set_network(:lost_reply(1))
    tab.click("Approve all 4")
    expect becomes_true(30s, () => tab.is_visible("Approved 4 changes."))
    expect (ruled(organizer), waiting(organizer)) == ("EDCA", "B")
  })
}

test "Enter in the group's reason rules on nothing, and 501 characters are refused" with test_tabs {
  play(() => {
    organizer = five_are_waiting().people.organizer
    tab = organizer.open_tab("/rulings")
    tab.type(reason_field, "Fair enough")
    tab.press_in(reason_field, "enter")
    tab.type(reason_field, "é".repeat(501))
    tab.click("Approve all 4")
    expect tab.is_visible("Keep the reason to 500 characters.") and waiting(organizer) == "ABCDE"
    tab.type(reason_field, "é".repeat(500))
    tab.click("Approve all 4")
    expect waiting(organizer) == "B"
  })
}

test "the group's reason isn't left on the device" with test_tabs {
  play(() => {
    tab = five_are_waiting().people.organizer.open_tab("/rulings")
    tab.type(reason_field, "Fair enough")
    wait(2s)
    tab.reload()
    wait(2s)
    expect tab.value(reason_field) == ""
  })
}

test "the page says when a change has been left waiting, and shows why" with test_tabs {
  play(() => {
    Cast { organizer, ann, .. } = three_sessions().people
    send_both(ann, score(embers(2), :gull_runners, 9), score(embers(2), :reed_clans, 9))
    tab = organizer.open_tab("/rulings")
    tab.click("Approve all 3")
    expect tab.is_visible("Approved 2 changes.") and groups(tab) == [in_autumn, "B"]
    expect tab.has_text(css("body"), "1 change still waits")
    expect tab.texts(css(".petition .affected p"))
      == ["Greywater Harbor on 1–3 Longnight 412: Gull Runners becomes Nobody"]
  })
}

// On each of Midwinter's days.
fn harbor_holders(who: TestClient) -> List<Faction?> {
  scores = who.send(Server.story.so_far(none)).events.map(it => it.score)
  [1, 2, 3].map(date => holder(scores, :harbor, longnight(date)))
}

fn gulls_and_then_reeds() -> List<Score> {
  [score(embers(2), :gull_runners, 9), score(embers(2), :reed_clans, 12)]
}

test "a change that would tie with an older one on a session's last day goes on waiting"
    with test_tabs {
  play(() => {
    Cast { organizer, ann, bo, .. } = guild_holds_both()
    bo.send(Server.entries.add(midwinter, score(longnight(3), :gull_runners, 3)))
    send_from_autumn(ann, gulls_and_then_reeds())
    tab = organizer.open_tab("/rulings")
    tab.click("Approve all 2")
    expect tab.is_visible("Approved 1 change.")
      and tab.has_text(css("body"), "1 change still waits")
    expect harbor_holders(ann) == [:gull_runners, :gull_runners, :gull_runners]
    expect tab.texts(css(".petition .affected p")) == [
      "Greywater Harbor on 1–2 Longnight 412: Gull Runners becomes Reed Clans",
      "Greywater Harbor on 3 Longnight 412: Gull Runners becomes Nobody",
    ]
  })
}

test "with no tie, both are approved" with test_tabs {
  play(() => {
    Cast { organizer, ann, .. } = guild_holds_both()
    send_from_autumn(ann, gulls_and_then_reeds())
    tab = organizer.open_tab("/rulings")
    tab.click("Approve all 2")
    expect tab.is_visible("Approved 2 changes.")
    expect harbor_holders(ann) == [:reed_clans, :reed_clans, :reed_clans]
  })
}

test "an organizer whose group has just changed on their screen is stopped once" with test_tabs {
  play(() => {
    Cast { organizer, ann, bo, .. } = five_are_waiting().people
    tab = organizer.open_tab("/rulings")
    is_new_change = each(true, false)
    if is_new_change {
      ann.send(Server.entries.add(autumn, noted("F", score(embers(2), :reed_clans, 20))))
    } else {
      _ = played(bo, moths, "The hangover", longnight(4), longnight(4))
    }

    wait(2s)
    tab.click(css(".approve-all button"))
    expect tab.has_text(css("body"), "has changed since") and ruled(ann) == ""
    tab.click(css(".approve-all button"))
    expect waiting(ann) == "B"
  })
}

test "a withdrawal that has reached their screen doesn't stop them" with test_tabs {
  play(() => {
    Cast { organizer, ann, .. } = five_are_waiting().people
    tab = organizer.open_tab("/rulings")
    ann.send(Server.rulings.withdraw(Seen.of(cards(ann)[2])))
    wait(2s)
    tab.click("Approve all 3")
    expect tab.is_visible("Approved 3 changes.")
  })
}
