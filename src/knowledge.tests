// Each of these plays a scene twice, with something hidden and without it, and fails if any route
// then sends a player a single byte that's different.
import calls { Edit, Seen }
import server/scenarios { Reply, anonymous }
import server/two_worlds
import ../share/standings { score, secret }
import ./campaign { Cast, moths, oars, session_on }
import ./entries
import ./main { play }
import ./rulings { coup, feast, harbor_is_held, siege }
import ./sessions { ListedSession }

with scenarios

fn is_hidden_from_pia(do_secretly: concurrent fn(Cast) -> Reply) {
  two_worlds.run(play, worlds => {
    people = harbor_is_held()
    _ = worlds.secretly(
      owner: people.ann,
      outsiders: [copy people.pia, anonymous()],
      () => do_secretly(people),
    )

    // A count or an id in what's saved afterward could give it away too.
    people.ann.send(Server.entries.add(siege, score(164, :reed_clans, 1)))
    saved = session_on("The siege", 160, 164)
    _ = people.pia.post_call(Server.sessions.add(oars, saved))
    _ = people.pia.post_call(Server.sessions.amend(siege, Edit.of(saved, saved)))
    _ = people.pia.post_call(Server.sessions.remove(Seen.of(ListedSession {
      id: siege,
      session: saved,
    })))
  })
}

test "a player can't tell that a place has changed hands in secret" {
  set_time_limit(5m)
  is_hidden_from_pia(
    people => people.ann.post_call(
      Server.entries.add(siege, secret(160, :gull_runners, 9, place: :mirefen))
    )
  )
}

test "a player can't tell what has been scored after their party's date" {
  set_time_limit(5m)
  is_hidden_from_pia(
    people => people.bo.post_call(Server.entries.add(feast, score(210, :gull_runners, 9)))
  )
}

test "a player can't tell how far another party has got" {
  set_time_limit(5m)
  is_hidden_from_pia(
    people => people.bo.post_call(Server.sessions.add(moths, session_on("Spring", 240, 250)))
  )
}

test "a player can't tell that an entry is waiting for a ruling" {
  set_time_limit(5m)
  is_hidden_from_pia(people => people.ann.post_call(Server.entries.add(siege, coup())))
}
