// The people and parties that most scenes start from.
import server/scenarios { TestClient, wait }
import ../share/calendar { Day }
import ../share/standings { Score, score, secret }
import ./account { signed_in }
import ./entries
import ./exposures { autumn, embers, longnight }
import ./parties { Details }
import ./people { invited }
import ./seats
import ./session { Session, SessionId, Title }
import ./sessions
import ./state

pub const oars = 1
pub const moths = 2

// Ann runs the Oars, with whom Pia plays. Bo runs the Moths, with whom Quin plays.
pub data Cast {
  organizer: TestClient,
  ann: TestClient,
  bo: TestClient,
  pia: TestClient,
  quin: TestClient,
}

pub fn cast() -> Cast {
  organizer = signed_in("admin")
  (ann, pia) = set_up_party(organizer, oars, "Oars", "ann", "pia")
  (bo, quin) = set_up_party(organizer, moths, "Moths", "bo", "quin")
  Cast { organizer, ann, bo, pia, quin }
}

pub fn set_up_party(
  organizer: TestClient,
  id: Int,
  name: state.PartyName,
  game_master: Str,
  player: Str,
) -> (TestClient, TestClient) {
  (runner, game_master_id) = invited(game_master, :game_master)
  (seated, player_id) = invited(player)
  organizer.send(Server.parties.add(Details { name, game_master_id }))
  runner.send(Server.seats.add(id, player_id))
  (runner, seated)
}

// A session that was played at the harbor.
pub fn session_on(title: Title, first_day: Day, last_day: Day) -> Session {
  Session { title, first_day, last_day, places: [:harbor], recap: "" }
}

pub fn played(
  game_master: TestClient,
  party: Int,
  title: Title,
  first_day: Day,
  last_day: Day,
) -> SessionId {
  game_master.send(Server.sessions.add(party, session_on(title, first_day, last_day)))
}

// The Tide Guild took the harbor and Mirefen in the Oars' Autumn, and held both through the Moths'
// Midwinter. Autumn's third entry is a secret.
pub fn guild_holds_both() -> Cast {
  people = cast()
  _ = played(people.ann, oars, "Autumn", embers(1), embers(3))
  send_from_autumn(people.ann, [
    score(embers(1), :tide_guild, 6),
    score(embers(1), :tide_guild, 9, place: :mirefen),
    Score { ..secret(embers(1), :iron_company, 3, place: :salt_road), note: "A bribe" },
  ])

  _ = people.bo.send(Server.sessions.add(moths, Session {
    ..session_on("Midwinter", longnight(1), longnight(3)),
    places: [:harbor, :mirefen],
  }))

  people
}

pub fn send_from_autumn(ann: TestClient, scores: [Score]) {
  for scored in scores {
    ann.send(Server.entries.add(autumn, scored))
    wait(1m)
  }
}
