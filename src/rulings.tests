import calls { Edit, ExportCall }
import tasks
import server/scenarios { TestClient, kill, start }
import ../share/calendar { Day }
import ../share/standings { Score, score, secret, standing }
import ./campaign { Cast, cast, moths, oars, played }
import ./entries
import ./main { play }
import ./session { SessionId }
import ./sessions
import ./story

with scenarios

pub const siege = SessionId { party: oars, number: 1 }
pub const feast = SessionId { party: moths, number: 1 }

// The Tide Guild took the harbor in the Oars' autumn, and held it through the Moths' Midwinter.
pub fn harbor_is_held() -> Cast {
  people = cast()
  _ = played(people.ann, oars, "The siege", 160, 164)
  people.ann.send(Server.entries.add(siege, score(160, :tide_guild, 6)))
  _ = played(people.bo, moths, "The feast", 210, 212)
  people
}

pub fn coup() -> Score {
  Score { ..score(162, :gull_runners, 9), note: "A coup on the docks" }
}

fn petitions_for(who: TestClient) -> List<Petition> {
  who.send(Server.rulings.waiting()).map(it => it.petition)
}

fn ruling(petition: Petition, is_approved: Bool) -> ExportCall<()> {
  Server.rulings.rule(Seen.of(petition), is_approved, "")
}

// The Gull Runners' and the Tide Guild's standings at Midwinter, or as near as `who` can see.
fn totals(who: TestClient) -> (Int, Int) {
  scores = who.send(Server.story.so_far(none)).events.map(it => it.score)
  (standing(scores, :gull_runners, 210), standing(scores, :tide_guild, 210))
}

test "an autumn entry that would overturn Midwinter counts only once it's approved" {
  play(() => {
    people = harbor_is_held()
    before = people.bo.send(Server.story.so_far(none))
    people.ann.send(Server.entries.add(siege, coup()))
    expect people.bo.send(Server.story.so_far(none)) == before

    [petition] = petitions_for(people.organizer) else panic("one should be waiting")
    expect petition.affected.map(it => (it.party, it.title)) == [("Moths", "The feast")]
    is_approved = each(true, false)
    people.organizer.send(ruling(petition, is_approved))
    expect totals(people.quin) == (if is_approved { 9 } else { 0 }, 6)
    expect is_approved or people.bo.send(Server.story.so_far(none)) == before
    expect people.organizer.send(ruling(petition, not is_approved)) fails e
      and e.message == "That change has already been ruled on, or withdrawn."
  })
}

test "of two harmless entries that together overturn a session, the second waits" {
  play(() => {
    simulate(only: [], () => {
      people = harbor_is_held()
      errand = played(people.bo, moths, "An errand", 170, 170)
      sending = [(copy people.ann, siege, Day(164)), (copy people.bo, errand, Day(170))]
      _ = tasks.map_index(
        2,
        i => sending[i].0.post_call(
          Server.entries.add(sending[i].1, score(sending[i].2, :gull_runners, 4))
        ),
      )
      expect totals(people.bo) == (4, 6) and petitions_for(people.bo).size == 1
    })
  })
}

test "an amendment or a strike waits too, and the entry counts as it was meanwhile" {
  play(() => {
    people = harbor_is_held()
    (ann, saved) = (copy people.ann, copy people.ann.send(Server.entries.of_session(siege))[0])
    wanted = each(none, some(score(160, :tide_guild, 4)), some(secret(160, :tide_guild, 6)))
    match wanted {
      some(amended) => _ = ann.send(Server.entries.amend(saved.id, Edit.of(saved.score, amended)))
      none => ann.send(Server.entries.strike(Seen.of(saved)))
    }

    expect totals(people.quin) == (0, 6)
    expect ann.send(Server.entries.amend(saved.id, Edit.of(saved.score, coup()))) fails e
      and e.message == "This entry is waiting for a ruling. Withdraw that change first."
    people.organizer.send(ruling(petitions_for(ann)[0], true))
    expect totals(ann) == (0, wanted?.points else 0)
  })
}

test "only the organizer rules, and only its own game master withdraws a change" {
  play(() => {
    people = harbor_is_held()
    people.ann.send(Server.entries.add(siege, coup()))
    petition = copy petitions_for(people.ann)[0]
    for who in [copy people.ann, copy people.bo, copy people.pia] {
      expect who.send(ruling(petition, true)) fails e and e.kind is :forbidden
    }

    for who in [copy people.organizer, copy people.bo, copy people.pia] {
      expect who.send(Server.rulings.withdraw(Seen.of(petition))) fails e and e.kind is :forbidden
    }

    people.ann.send(Server.rulings.withdraw(Seen.of(petition)))
    expect petitions_for(people.ann).is_empty() and totals(people.ann) == (0, 6)

    // The same change is sent again, and a ruling on the first one mustn't settle it.
    _ = people.ann.send(Server.entries.amend(petition.id, Edit.of(coup(), coup())))
    expect people.organizer.send(ruling(petition, true)) fails e and e.code == "changed_elsewhere"
  })
}

test "a ruling is refused if another session has come to be at stake" {
  play(() => {
    people = harbor_is_held()
    people.ann.send(Server.entries.add(siege, coup()))
    stale = copy petitions_for(people.organizer)[0]
    _ = played(people.bo, moths, "The hangover", 213, 213)
    expect people.organizer.send(ruling(stale, true)) fails e and e.code == "changed_elsewhere"
    expect petitions_for(people.organizer)[0].affected.map(it => it.title)
      == ["The feast", "The hangover"]
  })
}

test "when an approval races a withdrawal, just one of them happens" {
  play(() => {
    simulate(only: [], () => {
      people = harbor_is_held()
      people.ann.send(Server.entries.add(siege, coup()))
      petition = copy petitions_for(people.ann)[0]
      saved = tasks.map_index(2, i => {
        if i == 0 {
          return people.organizer.post_call(ruling(petition, true)).status() < 300
        }

        people.ann.post_call(Server.rulings.withdraw(Seen.of(petition))).status() < 300
      })

      expect saved[0] != saved[1] and totals(people.ann) == (if saved[0] { 9 } else { 0 }, 6)
    })
  })
}

test "a change waits through a restart, and is approved once even if the server crashes" {
  play(() => {
    people = harbor_is_held()
    people.ann.send(Server.entries.add(siege, coup()))
    kill()
    start([])
    approval = ruling(petitions_for(people.organizer)[0], true)
    same_call = people.organizer.with_header("idempotency-key", "the-ruling")
    _ = simulate(() => same_call.post_call(approval))
    same_call.send(approval)
    expect totals(people.quin) == (9, 6)
  })
}

test "a session that a ruling names can't be deleted" {
  play(() => {
    people = harbor_is_held()
    people.ann.send(Server.entries.add(siege, coup()))
    people.organizer.send(ruling(petitions_for(people.ann)[0], each(true, false)))
    listed = people.bo.send(Server.sessions.one(feast)).listed
    expect people.bo.send(Server.sessions.remove(Seen.of(listed))) fails e
      and e.message == "A ruling names this session, so it stays in the record."
  })
}
