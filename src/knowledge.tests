// Players mustn't be able to tell that anything is being kept from them.
import calls { Edit, Seen }
import server/scenarios { Reply, TestClient, anonymous }
import server/two_worlds
import ../share/calendar { Day }
import ../share/standings { Score, score, secret }
import ./campaign { Cast, cast, moths, oars, played, session_on }
import ./closings
import ./entries { ListedEntry }
import ./entry { EntryId }
import ./exposures { on }
import ./main { play }
import ./people { id_of }
import ./petitions { Petition }
import ./rulings { coup, feast, harbor_is_held, siege }
import ./seats
import ./session { SessionId }
import ./sessions { ListedSession }
import ./story

with scenarios

// Plays a scene twice, with the hidden step and without it, and fails if any route then sends Pia a
// single byte that's different.
fn is_hidden_from_pia(do_secretly: concurrent fn(Cast) -> Reply) {
  is_hidden_after(_ => {}, do_secretly)
}

// `prepare` happens in both worlds.
fn is_hidden_after(prepare: concurrent fn(Cast), do_secretly: concurrent fn(Cast) -> Reply) {
  two_worlds.run(play, worlds => {
    people = harbor_is_held()
    prepare(people)
    _ = worlds.secretly(owner: people.ann, outsiders: [copy people.pia, anonymous()], () => {
      reply = do_secretly(people)
      expect reply.status() == 200
      reply
    })

    // A count or an id in what's saved afterward could give it away too.
    people.ann.send(Server.entries.add(siege, score(164, :reed_clans, 1)))
    saved = session_on("The siege", 160, 164)
    _ = people.pia.post_call(Server.sessions.add(oars, saved))
    _ = people.pia.post_call(Server.sessions.amend(siege, Edit.of(saved, saved)))
    seen = Seen.of(ListedSession { id: siege, session: saved })
    _ = people.pia.post_call(Server.sessions.remove(seen))
    _ = people.pia.post_call(Server.closings.set_closed(seen, false))

    id = EntryId { session: siege, number: 2 }
    guess = Seen.of(Petition {
      id,
      revision: 0,
      was: none,
      fact: :score(coup()),
      subject: none,
      affected: [],
    })

    _ = people.pia.post_call(Server.rulings.withdraw(guess))
    _ = people.pia.post_call(Server.entries.amend(id, Edit.of(plot, plot)))
    _ = people.pia.post_call(Server.entries.enter_again(id, Edit.of(plot, plot)))
    _ = people.pia.post_call(Server.exposures.add(siege, id, on(164)))
  })
}

test "a player can't tell that a place has changed hands in secret" {
  set_time_limit(5m)
  is_hidden_from_pia(
    people => people.ann.post_call(
      Server.entries.add(siege, secret(160, :gull_runners, 9, place: :mirefen))
    )
  )
}

test "a player can't tell what has been scored after their party's date" {
  set_time_limit(5m)
  is_hidden_from_pia(
    people => people.bo.post_call(Server.entries.add(feast, score(210, :gull_runners, 9)))
  )
}

test "a player can't tell how far another party has got" {
  set_time_limit(5m)
  is_hidden_from_pia(
    people => people.bo.post_call(Server.sessions.add(moths, session_on("Spring", 240, 250)))
  )
}

test "a player can't tell that an entry is waiting for a ruling" {
  set_time_limit(5m)
  is_hidden_from_pia(people => people.ann.post_call(Server.entries.add(siege, coup())))
}

const plot = secret(161, :gull_runners, 9, place: :mirefen)
const winter_gain = score(210, :gull_runners, 9)

// The entry that comes last in a session's story.
fn latest_in(people: Cast, session: SessionId) -> ListedEntry {
  people.ann.send(Server.entries.of_session(session)).last() else never
}

fn petition_in(people: Cast, session: SessionId) -> Seen<Petition> {
  Seen.of(latest_in(people, session).petition else panic("it should be waiting"))
}

// With no score, this strikes the entry.
fn change(who: TestClient, saved: ListedEntry, wanted: Score?) -> Reply {
  amended = wanted else return who.post_call(Server.entries.strike(Seen.of(saved)))
  who.post_call(Server.entries.amend(saved.id, Edit.of(saved.score, amended)))
}

test "a player can't tell that a secret has been amended or struck" {
  set_time_limit(5m)
  wanted = each(none, some(secret(163, :iron_company, 7, place: :mirefen)))
  is_hidden_after(
    people => people.ann.send(Server.entries.add(siege, plot)),
    people => change(people.ann, latest_in(people, siege), wanted),
  )
}

test "a player can't tell that a later entry has been amended or struck" {
  set_time_limit(5m)
  wanted = each(none, some(secret(211, :gull_runners, 9)))
  is_hidden_after(
    people => people.bo.send(Server.entries.add(feast, winter_gain)),
    people => change(people.bo, latest_in(people, feast), wanted),
  )
}

test "a player can't tell that an entry that they know is waiting to be hidden or struck" {
  set_time_limit(5m)
  wanted = each(none, some(secret(160, :tide_guild, 6)))
  is_hidden_from_pia(people => change(people.ann, latest_in(people, siege), wanted))
}

test "a player can't tell that a change has been withdrawn" {
  set_time_limit(5m)
  is_hidden_after(
    people => people.ann.send(Server.entries.add(siege, coup())),
    people => people.ann.post_call(Server.rulings.withdraw(petition_in(people, siege))),
  )
}

test "a player can't tell that a change has been rejected, or a secret approved" {
  set_time_limit(5m)
  (asked, is_approved) = each((coup(), false), (secret(162, :gull_runners, 9), true))
  is_hidden_after(
    people => people.ann.send(Server.entries.add(siege, asked)),
    people => people.organizer.post_call(
      Server.rulings.rule(petition_in(people, siege), is_approved, "Hush")
    ),
  )
}

test "a player can't tell that several secrets have been approved in one go" {
  set_time_limit(5m)
  is_hidden_after(
    people => for day in [Day(162), Day(163)] {
      people.ann.send(Server.entries.add(siege, secret(day, :gull_runners, 9)))
    },
    people => {
      shown = people.organizer.send(Server.rulings.waiting()).map(it => it.petition)
      expect shown.size == 2
      people.organizer.post_call(Server.rulings.approve_all(siege, Seen.of(shown), "Hush"))
    },
  )
}

test "a player can't tell that a ruling has overturned their own session in secret" {
  set_time_limit(5m)
  flashback = SessionId { party: moths, number: 2 }
  is_hidden_after(
    people => {
      _ = played(people.bo, moths, "Long ago", 100, 100)
      people.bo.send(Server.entries.add(flashback, secret(100, :gull_runners, 9)))
      expect petition_in(people, flashback).value.affected.any(it => it.id == siege)
    },
    people => people.organizer.post_call(
      Server.rulings.rule(petition_in(people, flashback), true, "")
    ),
  )
}

test "a player can't tell that a rejection has closed their own session" {
  set_time_limit(5m)
  flashback = SessionId { party: moths, number: 2 }
  is_hidden_after(
    people => {
      _ = played(people.bo, moths, "Long ago", 100, 100)
      people.bo.send(Server.entries.add(flashback, secret(100, :gull_runners, 9)))
      expect petition_in(people, flashback).value.affected.any(it => it.id == siege)
    },
    people => people.organizer.post_call(
      Server.rulings.rule(petition_in(people, flashback), false, "")
    ),
  )
}

test "a player can't tell that the organizer has closed or reopened their own session" {
  set_time_limit(5m)
  is_closed = each(true, false)
  seen = Seen.of(ListedSession { id: siege, session: session_on("The siege", 160, 164) })
  is_hidden_after(
    people => if not is_closed {
      people.organizer.send(Server.closings.set_closed(seen, true))
    },
    people => people.organizer.post_call(Server.closings.set_closed(seen, is_closed)),
  )
}

test "a player can't tell that another party's session has been amended or deleted" {
  set_time_limit(5m)
  (is_deleted, saved) = (each(true, false), session_on("The feast", 210, 212))
  is_hidden_from_pia(people => if is_deleted {
    people.bo.post_call(Server.sessions.remove(Seen.of(ListedSession {
      id: feast,
      session: saved,
    })))
  } else {
    people.bo.post_call(
      Server.sessions.amend(feast, Edit.of(saved, session_on("An early feast", 100, 170)))
    )
  })
}

const plot_id = EntryId { session: siege, number: 2 }

test "a player can't tell that a secret has been exposed after their party's date" {
  set_time_limit(5m)
  is_hidden_after(
    people => people.ann.send(Server.entries.add(siege, plot)),
    people => people.bo.post_call(Server.exposures.add(feast, plot_id, on(210))),
  )
}

test "nor that such a secret has been amended, or its exposure struck" {
  set_time_limit(5m)
  is_amended = each(true, false)
  is_hidden_after(
    people => {
      people.ann.send(Server.entries.add(siege, plot))
      people.bo.send(Server.exposures.add(feast, plot_id, on(210)))
    },
    people => if is_amended {
      change(people.ann, latest_in(people, siege), Score { ..plot, points: 7 })
    } else {
      exposure = copy people.bo.send(Server.exposures.of_session(feast))[0]
      people.bo.post_call(Server.exposures.strike(Seen.of(exposure)))
    },
  )
}

test "a player who has learned a secret can't tell that it's exposed again later" {
  set_time_limit(5m)
  is_hidden_after(
    people => {
      people.ann.send(Server.entries.add(siege, plot))
      people.ann.send(Server.exposures.add(siege, plot_id, on(162)))
    },
    people => people.bo.post_call(Server.exposures.add(feast, plot_id, on(210))),
  )
}

test "a player can't tell that an exposure in their own session is waiting for a ruling" {
  set_time_limit(5m)
  is_hidden_after(
    people => {
      people.bo.send(Server.entries.add(feast, secret(210, :tide_guild, 9)))
      people.ann.send(Server.entries.add(siege, secret(161, :gull_runners, 9)))
    },
    people => people.ann.post_call(Server.exposures.add(siege, plot_id, on(162))),
  )
}

test "a session that has only secrets looks like one that has nothing" {
  play(() => {
    people = cast()
    session = played(people.ann, oars, "A quiet night", 10, 10)
    before = people.pia.send(Server.sessions.one(session))
    people.ann.send(Server.entries.add(session, secret(10, :gull_runners, 9)))
    expect people.pia.send(Server.sessions.one(session)) == before
  })
}

test "a game master who's made a player again loses the secrets, and their party" {
  play(() => {
    people = harbor_is_held()
    people.ann.send(Server.entries.add(siege, secret(160, :reed_clans, 1)))
    ann_id = id_of(people.organizer, "ann")
    people.organizer.send(Server.people.set_role(ann_id, :player))
    expect people.ann.send(Server.story.so_far(none)) fails e and e.kind is :forbidden
    people.organizer.send(Server.seats.add(oars, ann_id))
    expect people.ann.send(Server.story.so_far(none)) == people.pia.send(Server.story.so_far(none))
    expect people.ann.send(Server.sessions.one(siege))
      == people.pia.send(Server.sessions.one(siege))
    expect people.ann.send(Server.entries.add(siege, coup())) fails e and e.kind is :forbidden
  })
}
