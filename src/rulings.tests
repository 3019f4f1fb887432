import calls { Edit, ExportCall }
import tasks
import test_tabs { becomes_true, css, wait }
import server/scenarios { TestClient, kill, start }
import ../share/calendar { Day }
import ../share/standings { Score, score, secret, standing }
import ./campaign { Cast, cast, moths, oars, played, session_on }
import ./entries { fill_in }
import ./main { play }
import ./session { Session, SessionId }
import ./sessions
import ./story { board }

with scenarios

pub const siege = SessionId { party: oars, number: 1 }
pub const feast = SessionId { party: moths, number: 1 }

// The Tide Guild took the harbor in the Oars' autumn, and held it through the Moths' Midwinter.
pub fn harbor_is_held() -> Cast {
  people = cast()
  _ = played(people.ann, oars, "The siege", 160, 164)
  people.ann.send(Server.entries.add(siege, score(160, :tide_guild, 6)))
  _ = played(people.bo, moths, "The feast", 210, 212)
  people
}

pub fn coup() -> Score {
  Score { ..score(162, :gull_runners, 9), note: "A coup on the docks" }
}

fn petitions_for(who: TestClient) -> List<Petition> {
  who.send(Server.rulings.waiting()).map(it => it.petition)
}

fn ruling(petition: Petition, is_approved: Bool) -> ExportCall<()> {
  Server.rulings.rule(Seen.of(petition), is_approved, "")
}

// The Gull Runners' and the Tide Guild's standings at Midwinter, or as near as `who` can see.
fn totals(who: TestClient) -> (Int, Int) {
  scores = who.send(Server.story.so_far(none)).events.map(it => it.score)
  (standing(scores, :gull_runners, 210), standing(scores, :tide_guild, 210))
}

test "an autumn entry that would overturn Midwinter counts only once it's approved" {
  play(() => {
    people = harbor_is_held()
    before = people.bo.send(Server.story.so_far(none))
    people.ann.send(Server.entries.add(siege, coup()))
    expect people.bo.send(Server.story.so_far(none)) == before

    [petition] = petitions_for(people.organizer) else panic("one should be waiting")
    expect petition.affected.map(it => (it.party, it.title)) == [("Moths", "The feast")]
    is_approved = each(true, false)
    people.organizer.send(ruling(petition, is_approved))
    expect totals(people.quin) == (if is_approved { 9 } else { 0 }, 6)
    expect is_approved or people.bo.send(Server.story.so_far(none)) == before
    expect people.organizer.send(ruling(petition, not is_approved)) fails e
      and e.message == "That change has already been ruled on, or withdrawn."
  })
}

test "of two harmless entries that together overturn a session, the second waits" {
  play(() => {
    people = harbor_is_held()
    errand = played(people.bo, moths, "An errand", 170, 170)
    simulate(only: [], () => {
      sending = [(copy people.ann, siege, Day(164)), (copy people.bo, errand, Day(170))]
      _ = tasks.map_index(
        2,
        i => sending[i].0.post_call(
          Server.entries.add(sending[i].1, score(sending[i].2, :gull_runners, 4))
        ),
      )
      expect totals(people.bo) == (4, 6) and petitions_for(people.bo).size == 1
    })
  })
}

test "an amendment or a strike waits too, and the entry counts as it was meanwhile" {
  play(() => {
    people = harbor_is_held()
    (ann, saved) = (copy people.ann, copy people.ann.send(Server.entries.of_session(siege))[0])
    wanted = each(none, some(score(160, :tide_guild, 4)), some(secret(160, :tide_guild, 6)))
    match wanted {
      some(amended) => _ = ann.send(Server.entries.amend(saved.id, Edit.of(saved.score, amended)))
      none => ann.send(Server.entries.strike(Seen.of(saved)))
    }

    expect totals(people.quin) == (0, 6)
    expect ann.send(Server.entries.amend(saved.id, Edit.of(saved.score, coup()))) fails e
      and e.message == "This entry is waiting for a ruling. Withdraw that change first."
    people.organizer.send(ruling(petitions_for(ann)[0], true))
    expect totals(ann) == (0, wanted?.points else 0)
  })
}

test "only the organizer rules, and only its own game master withdraws a change" {
  play(() => {
    people = harbor_is_held()
    people.ann.send(Server.entries.add(siege, coup()))
    petition = copy petitions_for(people.ann)[0]
    for who in [copy people.ann, copy people.bo, copy people.pia] {
      expect who.send(ruling(petition, true)) fails e and e.kind is :forbidden
    }

    for who in [copy people.organizer, copy people.bo, copy people.pia] {
      expect who.send(Server.rulings.withdraw(Seen.of(petition))) fails e and e.kind is :forbidden
    }

    people.ann.send(Server.rulings.withdraw(Seen.of(petition)))
    expect petitions_for(people.ann).is_empty() and totals(people.ann) == (0, 6)

    // The same change is sent again, and a ruling on the first one mustn't settle it.
    _ = people.ann.send(Server.entries.enter_again(petition.id, Edit.of(coup(), coup())))
    expect people.organizer.send(ruling(petition, true)) fails e and e.code == "changed_elsewhere"
  })
}

test "a ruling or a withdrawal is refused if another session has come to be at stake" {
  play(() => {
    people = harbor_is_held()
    people.ann.send(Server.entries.add(siege, coup()))
    stale = copy petitions_for(people.organizer)[0]
    _ = played(people.bo, moths, "The hangover", 213, 213)
    expect people.organizer.send(ruling(stale, each(true, false))) fails e
      and e.code == "changed_elsewhere"
    expect people.ann.send(Server.rulings.withdraw(Seen.of(stale))) fails e
      and e.code == "changed_elsewhere"
    expect petitions_for(people.organizer)[0].affected.map(it => it.title)
      == ["The feast", "The hangover"]
  })
}

test "when an approval races a withdrawal, just one of them happens" {
  play(() => {
    people = harbor_is_held()
    people.ann.send(Server.entries.add(siege, coup()))
    petition = copy petitions_for(people.ann)[0]
    simulate(only: [], () => {
      saved = tasks.map_index(2, i => {
        if i == 0 {
          return people.organizer.post_call(ruling(petition, true)).status() < 300
        }

        people.ann.post_call(Server.rulings.withdraw(Seen.of(petition))).status() < 300
      })

      expect saved[0] != saved[1] and totals(people.ann) == (if saved[0] { 9 } else { 0 }, 6)
    })
  })
}

test "a change waits through a restart, and is approved once even if the server crashes" {
  play(() => {
    people = harbor_is_held()
    people.ann.send(Server.entries.add(siege, coup()))
    kill()
    start([])
    approval = ruling(petitions_for(people.organizer)[0], true)
    same_call = people.organizer.with_header("idempotency-key", "the-ruling")
    _ = simulate(() => same_call.post_call(approval))
    same_call.send(approval)
    expect totals(people.quin) == (9, 6)
  })
}

test "a session that a ruling names can't be deleted" {
  play(() => {
    people = harbor_is_held()
    people.ann.send(Server.entries.add(siege, coup()))
    is_approved = each(true, false)
    people.organizer.send(ruling(petitions_for(people.ann)[0], is_approved))
    listed = people.bo.send(Server.sessions.one(feast)).listed
    expect people.bo.send(Server.sessions.remove(Seen.of(listed))) fails e
      and e.message
        == if is_approved {
          "A ruling names this session, so it stays in the record."
        } else {
          "This session is closed. To delete it, ask the organizer to reopen it."
        }
  })
}

test "a session can't be shortened past a change's day until that has stopped waiting" {
  play(() => {
    people = harbor_is_held()
    (ann, held) = (copy people.ann, copy people.ann.send(Server.entries.of_session(siege))[0])
    if each(true, false) {
      ann.send(Server.entries.add(siege, coup()))
    } else {
      _ = ann.send(Server.entries.amend(held.id, Edit.of(held.score, coup())))
    }

    shortening = Edit.of(session_on("The siege", 160, 164), session_on("The siege", 160, 161))
    expect ann.send(Server.sessions.amend(siege, shortening)) fails e
      and e.message == "This session has an entry on 13 Embers 412. Move or strike that first."
    ann.send(Server.rulings.withdraw(Seen.of(petitions_for(ann)[0])))
    expect ann.send(Server.sessions.amend(siege, shortening)).last_day == 161
  })
}

test "a struck entry says what it counted as, and not what a rejected amendment asked for" {
  play(() => {
    people = harbor_is_held()
    (ann, plot) = (copy people.ann, secret(162, :gull_runners, 2))
    ann.send(Server.entries.add(siege, plot))
    saved = copy ann.send(Server.entries.of_session(siege))[1]
    _ = ann.send(Server.entries.amend(saved.id, Edit.of(plot, coup())))
    if each(true, false) {
      people.organizer.send(ruling(petitions_for(ann)[0], false))
    } else {
      ann.send(Server.rulings.withdraw(Seen.of(petitions_for(ann)[0])))
    }

    ann.send(Server.entries.strike(Seen.of(saved)))
    struck = copy ann.send(Server.entries.of_session(siege))[1]
    expect (struck.status, struck.score) == (:struck, plot)
  })
}

// ## Through the page

const feast_is_overturned: List<Text> = [
  "Moths, session 1: The feast Greywater Harbor on 1–3 Longnight 412: Tide Guild becomes Gull Runners",
]

test "a game master is warned, the organizer rules, and the players' board follows" with test_tabs {
  play(() => {
    people = harbor_is_held()
    (ann, quin) = (people.ann.open_tab("/sessions/1/1"), people.quin.open_tab("/"))
    organizer = people.organizer.open_tab("/rulings")
    expect organizer.is_visible("Nothing is waiting. The story holds together.")

    fill_in(ann, "A coup", "Gull Runners", "5")
    expect ann.is_visible("Add entry") and ann.count(css(".affected")) == 0
    ann.type("Gain or loss", "9")
    expect ann.texts(css("form .affected li")) == feast_is_overturned
    ann.click("Send for a ruling")
    expect ann.texts(css(".entries .affected li")) == feast_is_overturned
    expect not ann.is_visible("Amend: A coup")

    wait(2s)
    expect board(quin)[0] == "Tide Guild Holds Greywater Harbor 6"
    expect organizer.texts(css("nav .badge")) == ["1"]
    expect organizer.texts(css(".petition h3")) == ["New entry from ann"]
    expect organizer.texts(css(".affected li")) == feast_is_overturned
    expect not people.bo.open_tab("/rulings").is_visible("Approve: A coup")
    organizer.press_in("Reason, for the game masters (optional)", "enter")
    organizer.click("Approve: A coup")
    expect becomes_true(2s, () => board(quin)[0] == "Gull Runners Holds Greywater Harbor 9")
    expect organizer.count(css("nav .badge")) == 0
  })
}

test "a rejected or withdrawn entry stays in its session, marked as not counting" with test_tabs {
  play(() => {
    people = harbor_is_held()
    people.ann.send(Server.entries.add(siege, coup()))
    ann = people.ann.open_tab("/sessions/1/1")
    people.organizer.open_tab("/rulings").click("Reject: A coup on the docks")
    row = "+9 A coup on the docks Gull Runners Greywater Harbor 13 Embers 412"
    expect becomes_true(
      2s,
      () => ann.texts(css(".entries > .uncounted > .score")) == ["{row} Rejected"],
    )

    wait(1s)
    ann.click("Enter again: A coup on the docks")
    ann.click("Send for a ruling")
    ann.click("Withdraw: A coup on the docks")
    expect ann.texts(css(".entries > .uncounted > .score")) == ["{row} Withdrawn"]
  })
}

test "an organizer whose screen has just changed is stopped once" with test_tabs {
  play(() => {
    people = harbor_is_held()
    people.ann.send(Server.entries.add(siege, coup()))
    tab = people.organizer.open_tab("/rulings")
    _ = played(people.bo, moths, "The hangover", 213, 213)
    wait(2s)
    tab.click("Approve: A coup on the docks")
    expect tab.has_text(css("body"), "has changed since") and totals(people.bo) == (0, 6)
    tab.click("Approve: A coup on the docks")
    expect totals(people.bo) == (9, 6)
  })
}

test "an amendment is shown beside what it would replace, while it waits and afterward"
    with test_tabs {
  play(() => {
    people = harbor_is_held()
    ann = people.ann.open_tab("/sessions/1/1")
    ann.click("Amend: Something happened")
    ann.type("Gain or loss", "4")
    expect ann.texts(css("dialog .affected p"))
      == ["Greywater Harbor on 1–3 Longnight 412: Tide Guild becomes Nobody"]
    ann.click("Send for a ruling")
    expect ann.texts(css(".entries > li > .score .points")) == ["+6"]
    expect ann.texts(css(".entries .stakes .points")) == ["+4"]

    organizer = people.organizer.open_tab("/rulings")
    (crossed_out, standing_text) = (css(".change del .points"), css(".change > .score .points"))
    expect organizer.texts(css(".petition h3")) == ["Amendment from ann"]
    expect organizer.texts(crossed_out) == ["+6"] and organizer.texts(standing_text) == ["+4"]
    organizer.click("Approve: Something happened")
    expect organizer.texts(css(".records header strong")) == ["Amendment from ann"]
    expect organizer.texts(crossed_out) == ["+6"] and organizer.texts(standing_text) == ["+4"]
  })
}

test "a change whose conflict has gone says so, and still waits" with test_tabs {
  play(() => {
    people = harbor_is_held()
    people.ann.send(Server.entries.add(siege, coup()))
    people.bo.send(Server.entries.add(feast, score(210, :tide_guild, 20)))
    expect people.organizer.open_tab("/rulings").is_visible("It no longer overturns anything.")
    expect totals(people.bo) == (0, 26)
  })
}

const reason_field = "Reason, for the game masters (optional)"

test "no part of a half-typed secret, or of a ruling's reason, is left on the device"
    with test_tabs {
  play(() => {
    people = harbor_is_held()
    people.ann.send(Server.entries.add(siege, coup()))
    (who, path, opener, field) = each(
      (people.ann, "/sessions/1/1", "Secret from players", "Gain or loss"),
      (people.ann, "/sessions/1/1", "Amend: Something happened", "Gain or loss"),
      (people.organizer, "/rulings", reason_field, reason_field),
    )

    tab = who.open_tab(path)
    tab.click(opener)
    tab.type(field, "37")
    wait(2s)
    tab.reload()
    wait(2s)
    expect not tab.screen().contains("37")
  })
}
