// The ticket's cases for exposing a secret, as the server answers them and the page shows them.
import tasks
import test_tabs { css, wait }
import server/scenarios { TestClient }
import ../share/standings { Score, holder, score, secret, standing }
import ../share/world { Faction }
import ./campaign { Cast, cast, moths, oars, played, session_on, set_up_party }
import ./entries { ListedEntry }
import ./main { play }
import ./rulings
import ./session { Session, Title }
import ./sessions { ListedSession }
import ./story { Story, board }

with scenarios

const fenwalkers = 3
pub const autumn = SessionId { party: oars, number: 1 }
pub const market = SessionId { party: oars, number: 2 }
pub const midwinter = SessionId { party: moths, number: 1 }
pub const ice = SessionId { party: fenwalkers, number: 1 }
pub const bribe = EntryId { session: autumn, number: 2 }

pub fn embers(date: Int) -> Day { Day(149 + date) }
pub fn frost(date: Int) -> Day { Day(179 + date) }
pub fn longnight(date: Int) -> Day { Day(209 + date) }

// Cy runs the Fenwalkers, with whom Rae plays.
pub data Tables { people: Cast, cy: TestClient, rae: TestClient }

pub fn bribe_is_hidden() -> Tables {
  people = cast()
  (cy, rae) = set_up_party(people.organizer, fenwalkers, "Fenwalkers", "cy", "rae")
  _ = played(people.ann, oars, "Autumn", embers(1), embers(3))
  people.ann.send(Server.entries.add(autumn, score(embers(1), :tide_guild, 6)))
  paid = Score { ..secret(embers(2), :gull_runners, 9), note: "The bribe" }
  people.ann.send(Server.entries.add(autumn, paid))
  _ = played(people.ann, oars, "Market", embers(10), embers(11))
  _ = played(people.bo, moths, "Midwinter", longnight(1), longnight(3))
  _ = cy.send(Server.sessions.add(fenwalkers, in_mirefen("Ice", frost(5), frost(6))))
  Tables { people, cy, rae }
}

pub fn bribe_is_exposed() -> Tables {
  tables = bribe_is_hidden()
  tables.people.bo.send(Server.exposures.add(midwinter, bribe, on(longnight(2))))
  tables
}

pub fn in_mirefen(title: Title, first_day: Day, last_day: Day) -> Session {
  Session { ..session_on(title, first_day, last_day), places: [:mirefen] }
}

pub fn on(day: Day) -> Details { Details { day, account: "A clerk talks" } }

fn story_of(who: TestClient) -> Story { who.send(Server.story.so_far(none)) }

fn total(who: TestClient, faction: Faction, day: Day) -> Int {
  standing(story_of(who).events.map(it => it.score), faction, day)
}

// The Gull Runners' standing, and who holds the harbor.
fn harbor(who: TestClient, day: Day) -> (Int, Faction?) {
  scores = story_of(who).events.map(it => it.score)
  (standing(scores, :gull_runners, day), holder(scores, :harbor, day))
}

// Every reply that a player can get about the campaign.
fn sent_to(player: TestClient) -> (Story, List<sessions.Journal>, List<sessions.SessionPage>) {
  journals = player.send(Server.sessions.journals())
  pages = journals[0].sessions.map(it => player.send(Server.sessions.one(it.id)))
  (story_of(player), journals, pages)
}

// The sessions that each waiting change names.
fn named(who: TestClient) -> List<List<Text>> {
  who.send(Server.rulings.waiting()).map(it => it.petition.affected.map(other => other.title))
}

fn rule(organizer: TestClient, is_approved: Bool) {
  seen = Seen.of(organizer.send(Server.rulings.waiting())[0].petition)
  organizer.send(Server.rulings.rule(seen, is_approved, ""))
}

pub fn exposure_in(who: TestClient, session: SessionId) -> ListedExposure {
  copy who.send(Server.exposures.of_session(session))[0]
}

pub fn entry_of(who: TestClient, id: EntryId) -> ListedEntry {
  who.send(Server.entries.of_session(id.session)).first_where(it => it.id == id) else never
}

pub fn amend_entry(who: TestClient, id: EntryId, change: fn(Score) -> Score) {
  was = entry_of(who, id).score
  _ = who.send(Server.entries.amend(id, Edit.of(was, change(was))))
}

test "an exposed secret counts from that day, for the parties that have reached it" {
  play(() => {
    Tables { people, rae, .. } = bribe_is_hidden()
    before = (sent_to(people.pia), sent_to(rae))
    people.bo.send(Server.exposures.add(midwinter, bribe, on(longnight(2))))
    expect named(people.bo).is_empty()
    expect harbor(people.quin, longnight(1)) == (0, :tide_guild)
    expect harbor(people.quin, longnight(2)) == (9, :gull_runners)
    expect (sent_to(people.pia), sent_to(rae)) == before
    expect [1, 2].map(date => total(people.ann, :gull_runners, embers(date))) == [0, 9]
    expect total(people.ann, :gull_runners, longnight(3)) == 9
  })
}

test "a secret that's exposed twice counts once, from the earlier day" {
  play(() => {
    Tables { people, cy, rae } = bribe_is_exposed()
    before = (sent_to(people.pia), sent_to(people.quin), sent_to(rae))
    cy.send(Server.exposures.add(ice, bribe, on(frost(5))))
    expect named(cy) == [["Midwinter"]]
    rule(people.organizer, false)
    expect (sent_to(people.pia), sent_to(people.quin), sent_to(rae)) == before

    again = Edit.of(on(frost(5)), on(frost(5)))
    _ = cy.send(Server.exposures.enter_again(exposure_in(cy, ice).id, again))
    rule(people.organizer, true)
    for who in [copy rae, copy people.quin] {
      expect [4, 5].map(date => total(who, :gull_runners, frost(date))) == [0, 9]
    }

    expect total(people.quin, :gull_runners, longnight(2)) == 9
    expect sent_to(people.pia) == before.0

    (fenwalkers_know, moths_count) =
      (sent_to(rae), story_of(people.quin).events.map(it => it.score))
    people.bo.send(Server.exposures.strike(Seen.of(exposure_in(cy, midwinter))))
    expect exposure_in(cy, midwinter).status == :struck and sent_to(rae) == fenwalkers_know
    expect story_of(people.quin).events.map(it => it.score) == moths_count

    cy.send(Server.exposures.strike(Seen.of(exposure_in(cy, ice))))
    expect named(cy) == [["Midwinter"]]
  })
}

test "an exposed secret is still its own game master's to amend" {
  play(() => {
    people = bribe_is_exposed().people
    amend_entry(people.ann, bribe, was => Score { ..was, points: 8 })
    expect named(people.ann).is_empty() and total(people.quin, :gull_runners, longnight(2)) == 8
    amend_entry(people.ann, bribe, was => Score { ..was, points: 5 })
    expect named(people.ann) == [["Autumn", "Market", "Midwinter"]]
  })
}

test "what players knew in a session includes what had been exposed by then" {
  play(() => {
    is_exposed = each(true, false)
    Tables { people, cy, .. } = if is_exposed { bribe_is_exposed() } else { bribe_is_hidden() }
    people.bo.send(Server.entries.add(midwinter, secret(longnight(1), :gull_runners, 5)))
    expect named(cy).is_empty()
    cy.send(Server.entries.add(ice, score(frost(5), :tide_guild, 4)))
    expect named(cy) == if is_exposed { [["Midwinter"]] } else { [] }
  })
}

test "an exposure is idle while its entry is struck, public or later" {
  play(() => {
    Tables { people, rae, .. } = bribe_is_hidden()
    Cast { ann, bo, pia, quin, .. } = people
    (plot, id) = (secret(embers(10), :ashen_court, 4, place: none), EntryId((oars, 2, 1)))
    before = sent_to(quin)
    ann.send(Server.entries.add(market, plot))
    bo.send(Server.exposures.add(midwinter, id, on(longnight(1))))
    exposed = sent_to(quin)
    expect [frost(30), longnight(1)].map(day => total(quin, :ashen_court, day)) == [0, 4]

    ann.send(Server.entries.strike(Seen.of(entry_of(ann, id))))
    expect sent_to(quin) == before
    expect exposure_in(bo, midwinter).subject.why_idle == "the entry doesn't count"
    _ = ann.send(Server.entries.enter_again(id, Edit.of(plot, plot)))
    expect sent_to(quin) == exposed and exposure_in(bo, midwinter).subject.why_idle is none

    longer = Edit.of(
      session_on("Market", embers(10), embers(11)),
      session_on("Market", embers(10), longnight(2)),
    )
    _ = ann.send(Server.sessions.amend(market, longer))
    amend_entry(ann, id, was => Score { ..was, day: longnight(2) })
    expect sent_to(quin) == before
    expect exposure_in(bo, midwinter).subject.why_idle
      == "the entry comes later, on 2 Longnight 412"

    amend_entry(ann, id, _ => Score { ..plot, is_secret: false })
    expect exposure_in(bo, midwinter).subject.why_idle == "the entry isn't secret"
    for who in [copy pia, copy quin, copy rae] {
      expect [9, 10].map(date => total(who, :ashen_court, embers(date))) == [0, 4]
      expect total(who, :ashen_court, longnight(3)) == 4
    }

    public = sent_to(quin)
    bo.send(Server.exposures.strike(Seen.of(exposure_in(bo, midwinter))))
    expect sent_to(quin) == public
  })
}

test "an exposure is refused off its session's days, or if it would be idle" {
  play(() => {
    Cast { ann, bo, .. } = bribe_is_exposed().people
    expect bo.send(Server.exposures.add(midwinter, bribe, on(longnight(4)))) fails e
      and e.message == "Choose one of this session's days, 1–3 Longnight 412."
    expect ann.send(Server.exposures.add(autumn, bribe, on(embers(1)))) fails e
      and e.message == "That can't be exposed, since the entry comes later, on 2 Embers 412."
    expect bo.send(Server.exposures.add(midwinter, EntryId((oars, 1, 1)), on(longnight(2)))) fails e
      and e.message == "That can't be exposed, since the entry isn't secret."
    for no_entry in [EntryId((oars, 1, 3)), exposure_in(bo, midwinter).id] {
      expect bo.send(Server.exposures.add(midwinter, no_entry, on(longnight(2)))) fails e
        and e.message == "That can't be exposed, since the entry doesn't count."
    }

    expect Account.of(each("", " ", "x".repeat(301))) is none
    expect Account.of("é".repeat(300)) is not none
    ann.send(Server.exposures.add(autumn, bribe, on(embers(3))))
    expect named(ann) == [["Autumn", "Market", "Midwinter"]]
  })
}

test "an exposure keeps its day in its session, and its session in the record" {
  play(() => {
    bo = bribe_is_exposed().people.bo
    session = session_on("Midwinter", longnight(1), longnight(3))
    shorter = Edit.of(session, Session { ..session, last_day: longnight(1) })
    expect bo.send(Server.sessions.amend(midwinter, shorter)) fails e
      and e.message == "This session has an exposure on 2 Longnight 412. Move or strike that first."
    expect bo.send(Server.sessions.remove(Seen.of(ListedSession {
      id: midwinter,
      session,
    }))) fails e and e.message == "This session has exposures, so it stays in the record."
  })
}

test "only a party's game master changes its exposures, and that gives them no hold on the secret" {
  play(() => {
    Cast { organizer, ann, bo, quin, .. } = bribe_is_exposed().people
    (saved, moved) = (exposure_in(bo, midwinter), Edit.of(on(longnight(2)), on(longnight(3))))
    for who in [copy ann, copy organizer, copy quin] {
      expect who.send(Server.exposures.strike(Seen.of(saved))) fails e and e.kind is :forbidden
      expect who.send(Server.exposures.amend(saved.id, moved)) fails e and e.kind is :forbidden
      expect who.send(Server.exposures.enter_again(saved.id, moved)) fails e
        and e.kind is :forbidden
      expect who.send(Server.exposures.add(midwinter, bribe, on(longnight(3)))) fails e
        and e.kind is :forbidden
    }

    expect amend_entry(bo, bribe, was => Score { ..was, points: 8 }) fails e
      and e.kind is :forbidden

    // Neither kind can be turned into the other.
    gain = score(longnight(2), :tide_guild, 1)
    expect bo.send(Server.entries.amend(saved.id, Edit.of(gain, gain))) fails e
      and e.kind is :not_found
    expect ann.send(Server.exposures.amend(bribe, moved)) fails e and e.kind is :not_found
    expect exposure_in(bo, midwinter) == saved
  })
}

test "a closed session is protected from its own exposure" {
  play(() => {
    bo = bribe_is_exposed().people.bo
    _ = bo.send(Server.sessions.add(moths, in_mirefen("Thawing", 240, 240)))
    moved = Edit.of(on(longnight(2)), on(longnight(3)))
    id = exposure_in(bo, midwinter).id
    _ = bo.send(Server.exposures.amend(id, moved))
    expect named(bo) == [["Midwinter"]]
    expect bo.send(Server.exposures.amend(id, moved)) fails e
      and e.message == "This exposure is waiting for a ruling. Withdraw that change first."
  })
}

test "a ruling on an exposure is refused if its secret has changed since it was shown" {
  play(() => {
    Tables { people, cy, .. } = bribe_is_hidden()
    cy.send(Server.exposures.add(ice, bribe, on(frost(5))))
    stale = Seen.of(people.organizer.send(Server.rulings.waiting())[0].petition)
    amend_entry(people.ann, bribe, was => Score { ..was, note: "A murder" })
    expect people.organizer.send(Server.rulings.rule(stale, true, "")) fails e
      and e.code == "changed_elsewhere"
  })
}

test "of two harmless exposures that together overturn a session, the second waits" {
  play(() => {
    Tables { people, cy, .. } = bribe_is_hidden()
    for _ in 0..2 {
      people.ann.send(Server.entries.add(market, secret(embers(10), :gull_runners, 4)))
    }

    simulate(only: [], () => {
      sending = [(copy people.ann, market, embers(11)), (copy cy, ice, frost(5))]
      _ = tasks.map_index(2, i => {
        (who, session, day) = sending[i]
        who.post_call(
          Server.exposures.add(session, EntryId { session: market, number: i + 1 }, on(day))
        )
      })

      expect harbor(people.quin, longnight(3)) == (4, :tide_guild) and named(cy).size == 1
    })
  })
}

test "a second sitting's exposure may change who held the day that the first one ended on" {
  play(() => {
    Cast { bo, quin, .. } = bribe_is_hidden().people
    (first_day, is_second_sitting) = each((longnight(3), true), (longnight(2), false))
    evening = played(bo, moths, "Evening", first_day, longnight(3))
    bo.send(Server.exposures.add(evening, bribe, on(longnight(3))))
    expect named(bo) == if is_second_sitting { [] } else { [["Midwinter"]] }
    expect total(quin, :gull_runners, longnight(3)) == if is_second_sitting { 9 } else { 0 }
  })
}

// ## What people see

test "a player's chronicle has the secret once their party reaches the day that it came to light"
    with test_tabs {
  play(() => {
    Cast { ann, pia, .. } = bribe_is_exposed().people
    one_day = in_mirefen("Feast", longnight(1), longnight(1))
    feast = ann.send(Server.sessions.add(oars, one_day))
    (tab, rows) = (pia.open_tab("/chronicle"), css("tbody tr"))
    guild = "Something happened 1 Embers 412 Tide Guild +6 Greywater Harbor Oars, session 1"
    expect tab.texts(rows) == [guild]

    extended = Edit.of(one_day, Session { ..one_day, last_day: longnight(2) })
    _ = ann.send(Server.sessions.amend(feast, extended))
    wait(2s)
    learned: List<Text> = [
      "The bribe Exposed Happened on 2 Embers 412 Exposed on 2 Longnight 412 by Moths: A clerk talks 2 Longnight 412 Gull Runners +9 Greywater Harbor Oars, session 1",
      guild,
    ]
    expect tab.texts(rows) == learned and tab.count(css(".exposure-note a")) == 0
    expect story_of(pia).events[1].exposures.map(it => it.session) == [none]
    for session in [autumn, market] {
      expect pia.send(Server.sessions.one(session)).holdings[0].after == :tide_guild
    }

    tab.visit("/sessions/1/1")
    expect tab.texts(css(".entries li"))[1]
      == "+9 The bribe Gull Runners Greywater Harbor 2 Embers 412 Exposed Exposed on 2 Longnight 412 by Moths: A clerk talks"
    expect tab.count(css(".exposures")) == 0

    expect ann.send(Server.story.so_far(oars)) == story_of(pia)
    expect ann.open_tab("/chronicle?party={oars}").texts(rows) == learned
  })
}

test "players get each exposure that they've reached, and their own on its session's page"
    with test_tabs {
  play(() => {
    Tables { people, cy, rae } = bribe_is_exposed()
    cy.send(Server.exposures.add(ice, bribe, Details { day: frost(5), account: "A letter thaws" }))
    rule(people.organizer, true)
    (quin, notes) = (people.quin.open_tab("/chronicle"), css(".exposure-note"))
    both: List<Text> = [
      "Exposed on 5 Frost 412 by Fenwalkers: A letter thaws",
      "Exposed on 2 Longnight 412 by Moths, session 1: A clerk talks",
    ]
    expect quin.texts(notes)[0] == "Happened on 2 Embers 412" and quin.texts(notes)[1..] == both
    expect quin.texts(css("tbody .points")) == ["+9", "+6"]
    expect rae.open_tab("/chronicle").texts(notes)[1..]
      == ["Exposed on 5 Frost 412 by Fenwalkers, session 1: A letter thaws"]

    quin.type(css("input[type=search]"), "clerk")
    wait(1s)
    expect quin.texts(css("tbody .points")) == ["+9"]
    quin.click("Moths, session 1")
    expect quin.texts(css(".exposures .score"))
      == ["+9 The bribe Gull Runners Greywater Harbor 2 Embers 412 Exposed"]
    expect quin.texts(notes) == both

    // A screen that's turned toward the players links to no session's secrets.
    turned = people.bo.open_tab("/chronicle?party={moths}")
    expect turned.texts(notes)[1..] == both and turned.count(css("tbody a")) == 0
  })
}

test "a game master's board and chronicle tell what's still hidden from what's been exposed"
    with test_tabs {
  play(() => {
    Cast { bo, quin, .. } = bribe_is_exposed().people
    _ = bo.send(Server.sessions.add(moths, in_mirefen("Thawing", 240, 240)))
    tab = bo.open_tab("/?day={longnight(1)}")
    expect board(tab)[0] == "Gull Runners Holds Greywater Harbor · +9 in secret 9"
    tab.click("Day after")
    expect board(tab)[0] == "Gull Runners Holds Greywater Harbor 9"
    expect tab.texts(css(".bookmarks button"))
      == ["Oars 11 Embers 412", "Fenwalkers 6 Frost 412", "Moths 1 Thaw 413"]

    tab.click("Chronicle")
    expect tab.texts(css("tbody tr"))[0]
      == "The bribe Secret Exposed Exposed on 2 Longnight 412 by Moths, session 1: A clerk talks 2 Embers 412 Gull Runners +9 Greywater Harbor Oars, session 1"

    player = quin.open_tab("/?day={longnight(1)}")
    expect board(player)[0] == "Tide Guild Holds Greywater Harbor 6"
    player.click("Day after")
    expect board(player)[0] == "Gull Runners Holds Greywater Harbor 9"
    player.click("Places")
    expect player.attribute(css(".reigns .of-gull_runners"), "data-tip")
      == "Gull Runners, 2 Longnight 412 – 1 Thaw 413"
  })
}

// ## Through the page

const the_bribe = "+9 The bribe Gull Runners Greywater Harbor 2 Embers 412 Secret"

test "a game master picks a secret, exposes it, amends that, strikes it and enters it again"
    with test_tabs {
  play(() => {
    Tables { people, cy, .. } = bribe_is_hidden()
    cy.send(Server.entries.add(ice, secret(frost(5), :reed_clans, 2, place: none)))
    people.ann.send(Server.entries.add(market, score(embers(10), :reed_clans, 1)))
    tab = people.bo.open_tab("/sessions/2/1")
    tab.click("Expose a secret")
    expect tab.texts(css("[role=option]")) == [
      "+2 Something hidden happened Reed Clans 5 Frost 412 Secret Fenwalkers",
      "{the_bribe} Oars",
    ]
    tab.type("Which secret", "oars")
    tab.click(css("[role=option]"))
    tab.type("How it came out", " ")
    tab.click("Expose it")
    expect tab.is_visible("Say how it came out, in up to 300 characters.")
    tab.type("How it came out", "A clerk talks")
    tab.click("Expose it")
    expect not tab.screen().contains("may not have been saved")
    rows = css(".exposures .account-text")
    expect tab.texts(rows) == ["A clerk talks Came out on 3 Longnight 412"]
    expect tab.texts(css(".exposures .subject")) == ["{the_bribe} Oars, session 1"]

    tab.click("Amend: A clerk talks")
    tab.type("Day that it came out", "2 Longnight")
    tab.click("Save")
    expect harbor(people.quin, longnight(2)) == (9, :gull_runners)
    tab.click("Strike: A clerk talks")
    tab.click("Strike")
    expect tab.texts(rows) == ["A clerk talks Came out on 2 Longnight 412 Struck"]
    tab.click("Enter again: A clerk talks")
    tab.click("Save")
    expect tab.texts(rows) == ["A clerk talks Came out on 2 Longnight 412"]

    tab.click("History (4 changes)")
    expect tab.texts(css(".history header strong")) == [
      "New exposure from bo",
      "Strike of an exposure from bo",
      "Amendment to an exposure from bo",
      "New exposure from bo",
    ]
  })
}

test "a secret says where it was exposed, and an idle exposure says why" with test_tabs {
  play(() => {
    Cast { ann, bo, .. } = bribe_is_exposed().people
    bo.send(Server.entries.add(midwinter, secret(longnight(1), :ashen_court, 4, place: none)))
    plot = EntryId { session: midwinter, number: 2 }
    bo.send(Server.exposures.add(midwinter, plot, on(longnight(1))))

    tab = ann.open_tab("/sessions/1/1")
    note = "Exposed on 2 Longnight 412 by Moths, session 1: A clerk talks"
    expect tab.texts(css(".entries > li:has(.exposure-note) > .score")) == ["{the_bribe} Exposed"]
    expect tab.texts(css(".exposure-note")) == [note]
    tab.click("Expose a secret")
    expect tab.texts(css("[role=option]"))[0] == "{the_bribe} Oars {note}"
    expect tab.has_text(css("[role=option][aria-disabled=true]"), "After this session")

    tab.visit("/sessions/2/1")
    expect tab.count(css(".idle")) == 0 and tab.count(css("main button")) == 0
    bo.send(Server.entries.strike(Seen.of(entry_of(bo, plot))))
    wait(2s)
    expect tab.texts(css(".idle"))
      == ["Idle Players are sent nothing of this exposure, since the entry doesn't count."]
  })
}

test "the form warns of a ruling, and the organizer is shown the secret and the account"
    with test_tabs {
  play(() => {
    Tables { people, cy, rae } = bribe_is_exposed()
    tab = cy.open_tab("/sessions/3/1")
    tab.click("Expose a secret")
    tab.click(css("[role=option]"))
    tab.type("How it came out", "A letter thaws")
    overturned: List<Text> = [
      "Moths, session 1: Midwinter Greywater Harbor on 1 Longnight 412: Tide Guild becomes Gull Runners",
    ]
    expect tab.texts(css("dialog .affected li")) == overturned
    tab.click("Send for a ruling")
    expect tab.texts(css(".exposures .affected li")) == overturned
    tab.click("Withdraw: A letter thaws")
    tab.click("Enter again: A letter thaws")
    tab.click("Send for a ruling")

    organizer = people.organizer.open_tab("/rulings")
    shown: List<Text> = ["A letter thaws Came out on 6 Frost 412", "{the_bribe} Oars, session 1"]
    expect organizer.texts(css(".petition h3")) == ["New exposure from cy"]
    expect organizer.texts(css(".petition .score")) == shown
    expect organizer.texts(css(".affected li")) == overturned
    organizer.click("Approve: A letter thaws")
    expect organizer.texts(css(".records .score")) == shown
    expect harbor(rae, frost(6)) == (9, :gull_runners)
    expect people.bo.open_tab("/sessions/2/1").texts(css(".overturned .score")) == shown
  })
}

test "a strike is stopped if what it strikes changes while the page is asking" with test_tabs {
  play(() => {
    bo = bribe_is_exposed().people.bo
    (id, tab) = (exposure_in(bo, midwinter).id, bo.open_tab("/sessions/2/1"))
    tab.click("Strike: A clerk talks")
    _ = bo.send(Server.exposures.amend(id, Edit.of(on(longnight(2)), on(longnight(3)))))
    wait(5s)
    tab.click("Strike")
    expect tab.has_text(css("body"), "has changed since")
    expect exposure_in(bo, midwinter).status == :accepted
  })
}

test "no part of a half-typed exposure is left on the device" with test_tabs {
  play(() => {
    tab = bribe_is_hidden().people.bo.open_tab("/sessions/2/1")
    for is_first in [true, false] {
      tab.click("Expose a secret")
      expect tab.value("Which secret") == ""
      tab.type("Which secret", "bribe")
      tab.click(css("[role=option]"))
      expect tab.value("How it came out") == ""
      if is_first { tab.type("How it came out", "Half of") }
      wait(2s)
      tab.reload()
      wait(2s)
    }
  })
}
