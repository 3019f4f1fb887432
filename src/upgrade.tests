// Starts the server on a campaign that was saved before sessions could close.
import calls { Seen }
import server/rules
import server/saved_state
import server/scenarios { TestClient, kill, start }
import server/store
import ../share/standings { score }
import ./account { signed_in }
import ./campaign { session_on }
import ./canon { Overturn }
import ./closings
import ./entry { Change, Entry, Ruling }
import ./main { test_settings }
import ./session { Session, SessionId }
import ./sessions
import ./state { Party }

type OldState {
  parties: store.Table<Int, Party> = store.Table(),
  sessions: store.Table<(Int, Int), Session> = store.Table(),
  entries: store.Table<(Int, Int, Int), Entry> = store.Table(),
}

OldState is store.Tables

OldState is saved_state.Stored {
  fn rules(_before: OldState, _after: OldState, edit _tx: saved_state.Tx) {}
}

// Party 1 has played three times, and the last was a flashback. The others have played once. A
// rejection has named party 2's session, and an approval party 3's.
fn play_old_campaign(edit db: OldState) {
  for party in 1..=4 {
    db.parties.put(party, Party { name: "A party", game_master_id: "gone" })
    db.sessions.put((party, 1), session_on("First", 100, 100))
  }

  db.sessions.put((1, 2), session_on("Second", 200, 200))
  db.sessions.put((1, 3), session_on("Flashback", 10, 10))
  change = Change { score: score(10, :tide_guild, 9), author_id: "gone", at: Moment.epoch() }
  var saved = Entry {}
  for (party, is_approved) in [(2, false), (3, true)] {
    overturn = Overturn {
      party,
      session: 1,
      place: :harbor,
      day: 100,
      was: none,
      becomes: :tide_guild,
      is_secret: false,
    }

    saved.settle(change, :ruled(Ruling {
      is_approved,
      reason: "",
      organizer_id: "gone",
      at: Moment.epoch(),
      at_stake: [overturn],
    }))
  }

  db.entries.put((1, 3, 1), saved)
}

fn either_build() -> u8 {
  if Env.get("BUILD") != "old" { return main.main() }
  old_main() catch e { panic("the old campaign couldn't be saved: {e}") }
  0
}

fn old_main() {
  database = saved_state.Database<OldState>.new()
  with saved_state.Store = database.open() {
    database.change(rules.no_caller(), (db, _) => play_old_campaign(edit db))
  }
}

fn closed_sessions(organizer: TestClient) -> List<(Int, Int)> {
  ids = organizer.send(Server.sessions.journals()).flat_map(it => it.sessions).map(it => it.id)
  ids.filter(id => organizer.send(Server.closings.of_session(id)).is_closed).map(id => id.key())
}

test "a saved session starts closed if its party has played on or a rejection named it, just once"
    with scenarios {
  scenarios.run(either_build, autostart: false, settings: test_settings(), () => {
    start(["BUILD=old"])
    scenarios.wait(1s)
    start(["BUILD=new"])
    scenarios.wait(1s)
    organizer = signed_in("admin")
    expect closed_sessions(organizer) == [(1, 1), (1, 2), (2, 1)]

    for party in [1, 2] {
      listed = organizer.send(Server.sessions.one(SessionId { party, number: 1 })).listed
      organizer.send(Server.closings.set_closed(Seen.of(listed), false))
    }

    // The next start has nothing to save.
    kill()
    scenarios.set_disk_fault(each(scenarios.DiskFault.ok, scenarios.DiskFault.full))
    start([])
    scenarios.wait(1s)
    expect closed_sessions(organizer) == [(1, 2)]
  })
}
