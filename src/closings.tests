import calls { Edit, ExportCall }
import tasks
import test_tabs { css, wait }
import server/scenarios
import ../share/calendar
import ../share/calendar { Day }
import ../share/standings { Score, influence, score, secret }
import ../share/world { Faction }
import ./campaign { Cast, cast, moths, oars, played, session_on }
import ./entries
import ./main { play }
import ./petitions { Petition }
import ./rulings
import ./session { Session }
import ./story

with scenarios

// Embers begins on day 150, and Longnight on 210.
const autumn = SessionId { party: oars, number: 1 }
const autumn_as_played = session_on("Autumn", 150, 152)

const midwinter_as_played = Session {
  ..session_on("Midwinter", 210, 211),
  places: [:harbor, :mirefen],
}

const fen_as_played = Session { ..session_on("Fen", 210, 210), places: [:mirefen] }
const coup = score(151, :gull_runners, 9)

// The Tide Guild took the harbor on the first day of the Oars' Autumn.
fn after_autumn() -> Cast {
  people = cast()
  _ = record(people, autumn_as_played)
  people.ann.send(Server.entries.add(autumn, score(150, :tide_guild, 6)))
  people
}

fn record(people: Cast, session: Session) -> SessionId {
  people.ann.send(Server.sessions.add(oars, session))
}

fn listed(people: Cast, id: SessionId) -> ListedSession {
  people.ann.send(Server.sessions.one(id)).listed
}

fn amend(people: Cast, id: SessionId, session: Session) {
  _ = people.ann.send(Server.sessions.amend(id, Edit.of(listed(people, id).session, session)))
}

fn delete(people: Cast, id: SessionId) {
  people.ann.send(Server.sessions.remove(Seen.of(listed(people, id))))
}

fn setting_closed(people: Cast, id: SessionId, is_closed: Bool) -> ExportCall<()> {
  Server.closings.set_closed(Seen.of(listed(people, id)), is_closed)
}

fn status(people: Cast, id: SessionId) -> SessionStatus {
  people.ann.send(Server.closings.of_session(id))
}

fn newest_petition(people: Cast) -> Petition {
  people.organizer.send(Server.rulings.waiting()).last()?.petition else panic("nothing is waiting")
}

// The titles of the sessions that each waiting change names, oldest change first.
fn waiting(people: Cast) -> List<List<Text>> {
  people.organizer.send(Server.rulings.waiting())
    .map(it => it.petition.affected.map(named => named.title))
}

// The Tide Guild's and the Gull Runners' influence at the harbor, from all that counts.
fn harbor(people: Cast) -> (Int, Int) {
  scores = people.ann.send(Server.story.so_far(none)).events.map(it => it.score)
  (influence(scores, :harbor, :tide_guild, 239), influence(scores, :harbor, :gull_runners, 239))
}

fn reject(people: Cast, petition: Petition) {
  people.organizer.send(Server.rulings.rule(Seen.of(petition), false, ""))
}

// Who held a session's first place at its end, as the Oars' players are told.
fn holder_after(people: Cast, id: SessionId) -> Faction? {
  people.pia.send(Server.sessions.one(id)).holdings[0].after
}

test "a rejected entry can't be slipped in while the session that it would overturn is changed" {
  play(() => {
    people = after_autumn()
    midwinter = record(people, midwinter_as_played)
    people.ann.send(Server.entries.add(autumn, coup))
    petition = newest_petition(people)
    reject(people, petition)

    out_of_the_way = each(
      Session { ..midwinter_as_played, places: [:mirefen] },
      Session { ..midwinter_as_played, first_day: 100, last_day: 101 },
    )

    expect amend(people, midwinter, out_of_the_way) fails e and e.kind is :invalid
    _ = people.ann.send(Server.entries.enter_again(petition.id, Edit.of(coup, coup)))
    expect newest_petition(people).id == petition.id
    expect listed(people, midwinter).session == midwinter_as_played
    expect holder_after(people, midwinter) == :tide_guild
  })
}

test "a session can't be deleted once the party has played on" {
  play(() => {
    people = after_autumn()
    midwinter = record(people, midwinter_as_played)
    _ = record(people, fen_as_played)
    expect delete(people, midwinter) fails e and e.kind is :invalid
    expect not people.ann.send(Server.sessions.one(midwinter)).may_delete
  })
}

test "an entry in a closed session waits if it would overturn that session" {
  play(() => {
    people = after_autumn()
    fen = record(people, fen_as_played)
    people.ann.send(Server.entries.add(autumn, score(151, :gull_runners, 2)))
    expect waiting(people).is_empty() and harbor(people) == (6, 2)

    people.ann.send(Server.entries.add(autumn, coup))
    expect waiting(people) == [["Autumn"]]
    petition = newest_petition(people)
    people.ann.send(Server.rulings.withdraw(Seen.of(petition)))
    delete(people, fen)
    _ = people.ann.send(Server.entries.enter_again(petition.id, Edit.of(coup, coup)))
    expect waiting(people) == [["Autumn"]] and harbor(people) == (6, 2)
  })
}

test "a flashback to a session's last day waits once the party has gone past that day" {
  play(() => {
    people = after_autumn()
    _ = record(people, fen_as_played)
    flashback = record(people, session_on("Flashback", 152, 152))
    people.ann.send(Server.entries.add(flashback, score(152, :gull_runners, 9)))
    expect waiting(people) == [["Autumn"]] and holder_after(people, autumn) == :tide_guild
  })
}

test "a session that a rejection has named is protected from its own entries too" {
  play(() => {
    people = after_autumn()
    midwinter = record(people, midwinter_as_played)
    people.ann.send(Server.entries.add(autumn, coup))
    expect waiting(people) == [["Autumn", "Midwinter"]]
    petition = newest_petition(people)
    reject(people, petition)

    expect amend(people, midwinter, Session { ..midwinter_as_played, places: [:mirefen] }) fails e
      and e.message == "This session is closed. To untick a place, ask the organizer to reopen it."
    moved = Session { ..midwinter_as_played, first_day: 212, last_day: 213 }
    expect amend(people, midwinter, moved) fails e
      and e.message == "This session is closed. To change its days, ask the organizer to reopen it."
    expect delete(people, midwinter) fails e
      and e.message == "This session is closed. To delete it, ask the organizer to reopen it."
    retold = Session {
      ..midwinter_as_played,
      places: [:old_light, :mirefen, :harbor],
      recap: "Snow",
    }

    amend(people, midwinter, retold)
    expect listed(people, midwinter).session == retold

    _ = people.ann.send(Server.entries.enter_again(petition.id, Edit.of(coup, coup)))
    people.ann.send(Server.entries.add(midwinter, score(210, :gull_runners, 9)))
    expect waiting(people) == [["Autumn", "Midwinter"], ["Midwinter"]]
    expect harbor(people) == (6, 0)
  })
}

test "a second sitting may change who held a place on its day, until it closes" {
  play(() => {
    people = after_autumn()
    evening = record(people, session_on("Evening", 152, 152))
    people.ann.send(Server.entries.add(evening, score(152, :gull_runners, 9)))
    expect harbor(people) == (6, 9)

    night = record(people, session_on("Night", 152, 152))
    people.ann.send(Server.entries.add(night, score(152, :tide_guild, 5)))
    expect harbor(people) == (11, 9) and holder_after(people, night) == :tide_guild

    [scored] = people.ann.send(Server.entries.of_session(evening)) else panic("there's one entry")
    people.ann.send(Server.entries.strike(Seen.of(scored)))
    expect harbor(people) == (11, 0) and waiting(people).is_empty()

    people.ann.send(Server.entries.add(evening, score(152, :gull_runners, 20)))
    expect waiting(people) == [["Autumn", "Evening", "Night"]]
  })
}

test "a mistyped year is mended at once" {
  play(() => {
    people = after_autumn()
    midwinter = record(people, Session { ..midwinter_as_played, first_day: 450, last_day: 451 })
    amend(people, midwinter, midwinter_as_played)
    expect calendar.date(people.pia.send(Server.story.so_far(none)).last_day) == "2 Longnight 412"
  })
}

test "only the organizer reopens a session, and it closes again in the same ways" {
  play(() => {
    people = after_autumn()
    _ = record(people, midwinter_as_played)
    expect people.ann.send(setting_closed(people, autumn, false)) fails e and e.kind is :forbidden
    people.organizer.send(setting_closed(people, autumn, false))
    amend(people, autumn, Session { ..autumn_as_played, last_day: 153 })
    people.ann.send(Server.entries.add(autumn, coup))
    expect waiting(people) == [["Midwinter"]]

    _ = record(people, fen_as_played)
    expect waiting(people) == [["Autumn", "Midwinter"]]
    expect status(people, autumn).reopened?.organizer == "Organizer"
  })
}

test "a player is sent the same before a rejection closes their session, after it, and once it's reopened" {
  play(() => {
    people = after_autumn()
    before = sent_to_pia(people)
    reaping = played(people.bo, moths, "Reaping", 120, 120)
    people.bo.send(Server.entries.add(reaping, secret(120, :gull_runners, 9)))
    expect waiting(people) == [["Autumn"]] and not status(people, autumn).is_closed

    reject(people, newest_petition(people))
    expect status(people, autumn).is_closed and sent_to_pia(people) == before
    people.organizer.send(setting_closed(people, autumn, false))
    expect not status(people, autumn).is_closed and sent_to_pia(people) == before
  })
}

fn sent_to_pia(people: Cast) -> List<Text> {
  [
    people.pia.post_call(Server.story.so_far(none)).body,
    people.pia.post_call(Server.sessions.journals()).body,
    people.pia.post_call(Server.sessions.one(autumn)).body,
    people.pia.post_call(Server.closings.of_session(autumn)).body,
  ]
}

test "a reopened session still can't be deleted if a rejection has named it" {
  play(() => {
    people = after_autumn()
    midwinter = record(people, midwinter_as_played)
    people.ann.send(Server.entries.add(autumn, coup))
    reject(people, newest_petition(people))
    people.organizer.send(setting_closed(people, midwinter, false))
    expect delete(people, midwinter) fails e
      and e.message == "A ruling names this session, so it stays in the record."
  })
}

test "a session that takes a deleted one's number has never been reopened" {
  play(() => {
    people = after_autumn()
    fen = record(people, fen_as_played)
    for is_closed in [true, false] {
      people.organizer.send(setting_closed(people, fen, is_closed))
    }

    delete(people, fen)
    expect record(people, midwinter_as_played) == fen
    expect status(people, fen) == SessionStatus { is_closed: false, reopened: none }
  })
}

test "when closing a session races unticking its place, just one of them happens" {
  play(() => {
    people = after_autumn()
    closing = setting_closed(people, autumn, true)
    unticked = Session { ..autumn_as_played, places: [:mirefen] }
    unticking = Server.sessions.amend(autumn, Edit.of(autumn_as_played, unticked))
    simulate(only: [], () => {
      saved = tasks.map_index(2, i => {
        if i == 0 { return people.organizer.post_call(closing).status() < 300 }
        people.ann.post_call(unticking).status() < 300
      })

      expect saved[0] != saved[1] and status(people, autumn).is_closed == saved[0]
      expect listed(people, autumn).session == if saved[0] { autumn_as_played } else { unticked }
    })
  })
}

// ## Through the page

const open_line = "Open Its game master can rewrite it until it closes."
const closed_line = "Closed Its days and ticked places stay, unless the organizer reopens it."

test "the organizer closes and reopens a session on its page, and only game masters see that"
    with test_tabs {
  set_time_limit(2m)
  play(() => {
    people = after_autumn()
    (organizer, ann, bo, pia) = (
      people.organizer.open_tab("/sessions/1/1"),
      people.ann.open_tab("/sessions/1/1"),
      people.bo.open_tab("/sessions/1/1"),
      people.pia.open_tab("/sessions/1/1"),
    )

    (line, for_pia) = (css(".closing"), pia.screen())
    expect ann.texts(line) == [open_line] and pia.count(line) == 0
    organizer.click("Close session")
    wait(2s)
    expect ann.texts(line) == [closed_line] and bo.texts(line) == [closed_line]
    expect pia.screen() == for_pia

    organizer.click("Reopen session")
    organizer.click("Reopen")
    wait(5m)
    reopened = "Last reopened by Organizer, 5 minutes ago."
    expect ann.texts(line) == ["{open_line} {reopened}"] and pia.screen() == for_pia
    organizer.click("Close session")
    expect organizer.texts(line) == ["{closed_line} {reopened} Reopen session"]
  })
}

test "the form for a new session says which it will close" with test_tabs {
  play(() => {
    people = after_autumn()
    (ann, bo) = (people.ann.open_tab("/sessions"), people.bo.open_tab("/sessions"))
    (warning, ending) = (css(".will-close"), "Only the organizer can reopen a session.")
    bo.click("New session for Moths")
    expect bo.count(warning) == 0

    _ = record(people, midwinter_as_played)
    ann.click("New session for Oars")
    expect ann.texts(warning) == ["Saving this closes session 2, “Midwinter”. {ending}"]
    people.organizer.send(setting_closed(people, autumn, false))
    wait(2s)
    expect ann.texts(warning)
      == ["Saving this closes session 1, “Autumn” and session 2, “Midwinter”. {ending}"]
  })
}

test "nothing of a refused amendment is saved, even from a form that was opened earlier"
    with test_tabs {
  play(() => {
    people = after_autumn()
    tab = people.ann.open_tab("/sessions/1/1")
    tab.click("Amend session")
    tab.type("Recap, for your players", "Fog")
    tab.type("Last day: date", "4")
    _ = record(people, midwinter_as_played)
    wait(each(0s, 5s))
    tab.click("Save")
    expect tab.is_visible(
      "This session is closed. To change its days, ask the organizer to reopen it."
    )
    expect listed(people, autumn).session == autumn_as_played

    tab.type("Last day: date", "3")
    tab.click("Save")
    expect listed(people, autumn).session == Session { ..autumn_as_played, recap: "Fog" }
  })
}
