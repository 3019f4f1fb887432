// Players mustn't be able to tell that anything is being kept from them.
import calls { Edit, Seen }
import server/scenarios { Reply, anonymous }
import server/two_worlds
import ../share/standings { score, secret }
import ./campaign { Cast, cast, moths, oars, played, session_on }
import ./entries
import ./main { play }
import ./people { id_of }
import ./rulings { coup, feast, harbor_is_held, siege }
import ./seats
import ./sessions { ListedSession }
import ./story

with scenarios

// Plays a scene twice, with the hidden step and without it, and fails if any route then sends Pia a
// single byte that's different.
fn is_hidden_from_pia(do_secretly: concurrent fn(Cast) -> Reply) {
  two_worlds.run(play, worlds => {
    people = harbor_is_held()
    _ = worlds.secretly(
      owner: people.ann,
      outsiders: [copy people.pia, anonymous()],
      () => do_secretly(people),
    )

    // A count or an id in what's saved afterward could give it away too.
    people.ann.send(Server.entries.add(siege, score(164, :reed_clans, 1)))
    saved = session_on("The siege", 160, 164)
    _ = people.pia.post_call(Server.sessions.add(oars, saved))
    _ = people.pia.post_call(Server.sessions.amend(siege, Edit.of(saved, saved)))
    _ = people.pia.post_call(Server.sessions.remove(Seen.of(ListedSession {
      id: siege,
      session: saved,
    })))
  })
}

test "a player can't tell that a place has changed hands in secret" {
  set_time_limit(5m)
  is_hidden_from_pia(
    people => people.ann.post_call(
      Server.entries.add(siege, secret(160, :gull_runners, 9, place: :mirefen))
    )
  )
}

test "a player can't tell what has been scored after their party's date" {
  set_time_limit(5m)
  is_hidden_from_pia(
    people => people.bo.post_call(Server.entries.add(feast, score(210, :gull_runners, 9)))
  )
}

test "a player can't tell how far another party has got" {
  set_time_limit(5m)
  is_hidden_from_pia(
    people => people.bo.post_call(Server.sessions.add(moths, session_on("Spring", 240, 250)))
  )
}

test "a player can't tell that an entry is waiting for a ruling" {
  set_time_limit(5m)
  is_hidden_from_pia(people => people.ann.post_call(Server.entries.add(siege, coup())))
}

test "a session that has only secrets looks like one that has nothing" {
  play(() => {
    people = cast()
    session = played(people.ann, oars, "A quiet night", 10, 10)
    before = people.pia.send(Server.sessions.one(session))
    people.ann.send(Server.entries.add(session, secret(10, :gull_runners, 9)))
    expect people.pia.send(Server.sessions.one(session)) == before
  })
}

test "a game master who's made a player again loses the secrets, and their party" {
  play(() => {
    people = harbor_is_held()
    people.ann.send(Server.entries.add(siege, secret(160, :reed_clans, 1)))
    ann_id = id_of(people.organizer, "ann")
    people.organizer.send(Server.people.set_role(ann_id, :player))
    expect people.ann.send(Server.story.so_far(none)) fails e and e.kind is :forbidden
    people.organizer.send(Server.seats.add(oars, ann_id))
    expect people.ann.send(Server.story.so_far(none)) == people.pia.send(Server.story.so_far(none))
    expect people.ann.send(Server.sessions.one(siege))
      == people.pia.send(Server.sessions.one(siege))
    expect people.ann.send(Server.entries.add(siege, coup())) fails e and e.kind is :forbidden
  })
}
