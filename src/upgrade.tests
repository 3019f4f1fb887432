// Starts the server on a campaign that was saved before sessions could close, secrets be exposed,
// or rulings give their last days.
import calls { Seen }
import test_tabs { css }
import server/rules
import server/saved_state
import server/scenarios { TestClient, kill, start }
import server/store
import ../share/standings { Score, score, secret }
import ./account { signed_in }
import ./campaign { session_on }
import ./canon { Overturn }
import ./closings
import ./entry { Outcome, Ruling }
import ./exposures { embers, longnight }
import ./history
import ./main { test_settings }
import ./old_entry { ChangeV1, EntryV1, SettledV1 }
import ./rulings
import ./session { Session, SessionId }
import ./sessions
import ./state { Party }
import ./story

type OldState {
  parties: store.Table<Int, Party> = store.Table(),
  sessions: store.Table<(Int, Int), Session> = store.Table(),
  entries: store.Table<(Int, Int, Int), EntryV1> = store.Table(),
}

OldState is store.Tables

OldState is saved_state.Stored {
  fn rules(_before: OldState, _after: OldState, edit _tx: saved_state.Tx) {}
}

// Party 1 has played three times, and the last was a flashback. The others have played once. A
// rejection has named party 2's session, and an approval party 3's.
fn play_old_campaign(edit db: OldState) {
  for party in 1..=4 {
    db.parties.put(party, Party { name: "A party", game_master_id: "gone" })
    db.sessions.put((party, 1), session_on("First", 100, 100))
  }

  db.sessions.put((1, 2), session_on("Second", 200, 200))
  db.sessions.put((1, 3), session_on("Flashback", 10, 10))
  change = asked_for(gain)
  var saved = EntryV1 { accepted: gain }
  for (party, is_approved) in [(2, false), (3, true)] {
    overturn = Overturn {
      party,
      session: 1,
      place: :harbor,
      day: 100,
      was: none,
      becomes: :tide_guild,
      is_secret: false,
    }

    ruling = Ruling {
      is_approved,
      reason: "",
      organizer_id: "gone",
      at: Moment.epoch(),
      at_stake: [overturn],
    }

    saved.history.push(SettledV1 { was: none, change, outcome: :ruled(ruling) })
  }

  db.entries.put((1, 3, 1), saved)

  // This secret has been amended once, and is waiting to be amended again.
  db.entries.put((1, 2, 1), EntryV1 {
    accepted: plots[1],
    waiting: asked_for(plots[2]),
    history: [
      SettledV1 { was: none, change: asked_for(plots[0]), outcome: :recorded },
      SettledV1 { was: plots[0], change: asked_for(plots[1]), outcome: :recorded },
    ],
  })
}

const gain = score(10, :tide_guild, 9)

const plots = [
  secret(200, :reed_clans, 1), secret(200, :reed_clans, 2), secret(200, :reed_clans, 20),
]

// In Autumn the Gull Runners were approved for the harbor, and are waiting for Mirefen.
fn play_old_ruling(edit db: OldState) {
  db.parties.put(1, Party { name: "Oars", game_master_id: "gone" })
  db.parties.put(2, Party { name: "Moths", game_master_id: "gone" })
  db.sessions.put((1, 1), session_on("Autumn", embers(1), embers(3)))
  db.sessions.put((2, 1), Session {
    ..session_on("Midwinter", longnight(1), longnight(3)),
    places: [:harbor, :mirefen],
  })

  overturn = Overturn {
    party: 2,
    session: 1,
    place: :harbor,
    day: longnight(1),
    was: :tide_guild,
    becomes: :gull_runners,
    is_secret: false,
  }

  ruling = Ruling {
    is_approved: true,
    reason: "",
    organizer_id: "gone",
    at: Moment.epoch(),
    at_stake: [overturn],
  }

  for i, scored in autumn_scores[..3] {
    outcome: Outcome = if i == 2 { :ruled(ruling) } else { :recorded }
    step = SettledV1 { was: none, change: asked_for(scored), outcome }
    db.entries.put((1, 1, i + 1), EntryV1 { accepted: scored, history: [step] })
  }

  db.entries.put((1, 1, 4), EntryV1 { waiting: asked_for(autumn_scores[3]) })
}

const autumn_scores = [
  score(embers(1), :tide_guild, 6),
  score(embers(1), :tide_guild, 9, place: :mirefen),
  score(embers(2), :gull_runners, 9),
  score(embers(2), :gull_runners, 9, place: :mirefen),
]

fn asked_for(wanted: Score) -> ChangeV1 {
  ChangeV1 { score: wanted, author_id: "gone", at: Moment.epoch() }
}

fn either_build() -> u8 {
  if Env.get("BUILD") != "old" { return main.main() }
  old_main() catch e { panic("the old campaign couldn't be saved: {e}") }
  0
}

fn old_main() {
  has_ruling = Env.get("CAMPAIGN") == "ruling"
  database = saved_state.Database<OldState>.new()
  with saved_state.Store = database.open() {
    database.change(rules.no_caller(), (db, _) => {
      if has_ruling { play_old_ruling(edit db) } else { play_old_campaign(edit db) }
    })
  }
}

fn closed_sessions(organizer: TestClient) -> List<(Int, Int)> {
  ids = organizer.send(Server.sessions.journals()).flat_map(it => it.sessions).map(it => it.id)
  ids.filter(id => organizer.send(Server.closings.of_session(id)).is_closed).map(id => id.key())
}

test "a saved session starts closed if its party has played on or a rejection named it, just once"
    with scenarios {
  scenarios.run(either_build, autostart: false, settings: test_settings(), () => {
    start(["BUILD=old"])
    scenarios.wait(1s)
    start(["BUILD=new"])
    scenarios.wait(1s)
    organizer = signed_in("admin")
    expect closed_sessions(organizer) == [(1, 1), (1, 2), (2, 1)]

    for party in [1, 2] {
      listed = organizer.send(Server.sessions.one(SessionId { party, number: 1 })).listed
      organizer.send(Server.closings.set_closed(Seen.of(listed), false))
    }

    // The next start has nothing to save.
    kill()
    scenarios.set_disk_fault(each(scenarios.DiskFault.ok, scenarios.DiskFault.full))
    start([])
    scenarios.wait(1s)
    expect closed_sessions(organizer) == [(1, 2)]
  })
}

test "a saved entry counts, waits and keeps its history as it did" with scenarios {
  scenarios.run(either_build, autostart: false, settings: test_settings(), () => {
    start(["BUILD=old"])
    scenarios.wait(1s)
    start(["BUILD=new"])
    scenarios.wait(1s)
    organizer = signed_in("admin")
    expect organizer.send(Server.story.so_far(none)).events.map(it => it.score) == [gain, plots[1]]
    expect organizer.send(Server.history.rulings()).size == 2
    records = organizer.send(Server.history.of_session(SessionId { party: 1, number: 2 }))
    expect records.map(it => (it.was?.as_score(), it.fact?.as_score()))
      == [(plots[0], plots[1]), (none, plots[0])]

    [waiting] = organizer.send(Server.rulings.waiting()) else panic("one should be waiting")
    organizer.send(Server.rulings.rule(Seen.of(waiting.petition), true, ""))
    kill()
    start([])
    expect organizer.send(Server.story.so_far(none)).events.map(it => it.score) == [gain, plots[2]]
  })
}

test "a saved ruling gives just its first day, and a change that was waiting gives them all"
    with scenarios, test_tabs {
  scenarios.run(either_build, autostart: false, settings: test_settings(), () => {
    start(["BUILD=old", "CAMPAIGN=ruling"])
    scenarios.wait(1s)
    start(["BUILD=new"])
    scenarios.wait(1s)
    organizer = signed_in("admin")
    expect organizer.send(Server.story.so_far(none)).events.map(it => it.score)
      == autumn_scores[..3]

    tab = organizer.open_tab("/rulings")
    saved: Text = "Greywater Harbor on 1 Longnight 412: Tide Guild becomes Gull Runners"
    waiting: Text = "Mirefen on 1–3 Longnight 412: Tide Guild becomes Nobody"
    expect tab.texts(css(".affected p")) == [waiting, saved]
    tab.click("Approve: Something happened")
    expect tab.texts(css(".records .affected p")) == [waiting, saved]
  })
}
