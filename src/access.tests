import calls { Edit, Seen }
import server/access_test { Customer }
import server/request_search
import server/scenarios { TestClient, anonymous }
import server/two_worlds
import ../share/standings { Note, Score, secret }
import ../share/world { Place }
import ./account { joined, signed_in }
import ./campaign { session_on }
import ./closings
import ./fact { Account }
import ./main { play }
import ./parties { Details }
import ./people { invited }
import ./session { Session, SessionId, Title }
import ./state { PartyName }
import ./seats
import ./entries
import ./entry { EntryId }
import ./exposures
import ./sessions { ListedSession }
import ./rulings

// This fails if a player can see another party's sessions, or use what's only for game masters. It
// finds each export by itself.
test "each route keeps the parties apart" with scenarios {
  set_time_limit(5m)
  access_test.run(play, set_up_party, [
    :shared("/_calls/account/join"),
    :shared("/_calls/reset/*"),
  ])
}

test "no request breaks a rule, or panics" (seed: request_search.Seed) with scenarios {
  set_time_limit(10m)
  request_search.run(play, seed, set_up_for_search)
}

// This plays a scene twice, changing only a secret, and fails if any route then sends an outsider
// something different. knowledge.tests does the same for the campaign's secrets.
test "only game masters can tell what a member's email address is" with scenarios {
  set_time_limit(5m)
  two_worlds.run(play, worlds => {
    (admin, (bo, _)) = (signed_in("admin"), invited("bo"))
    _ = worlds.secretly_either(
      owner: admin,
      outsiders: [copy bo, anonymous()],
      () => admin.post_call(Server.people.invite("Ann", "ann@example.com", :player)),
      () => admin.post_call(Server.people.invite("Ann", "amy@example.com", :player)),
    )

    // The test can't make these requests up.
    (id, session) = (SessionId { party: 1, number: 1 }, session_on("A raid", 0, 0))
    _ = bo.post_call(Server.sessions.add(1, session))
    _ = bo.post_call(Server.sessions.amend(id, Edit.of(session, session)))
    _ = bo.post_call(Server.sessions.remove(Seen.of(ListedSession { id, session })))
    _ = bo.post_call(Server.closings.set_closed(Seen.of(ListedSession { id, session }), false))
  })
}

// Each of these lists what a role may use after `except`, so that a route that's added later is
// refused too.
const not_for_players = """
  /_calls/* except /_calls/account/* /_calls/reset/* /_calls/session /_calls/sign_out /_calls/live
  /_calls/story/so_far /_calls/sessions/journals /_calls/sessions/one
  """

const not_for_game_masters = """
  /_calls/people/* /_calls/parties/* /_calls/rulings/rule /_calls/sample/*
  /_calls/rulings/approve_all /_calls/closings/set_closed
  except /_calls/people/list /_calls/people/invite /_calls/people/withdraw
  /_calls/parties/list /_calls/parties/game_masters
  """

// This is called for each of two parties, on one server. If the test can't make an export work, it
// prints a line to add here, and a release waits for that.
fn set_up_party(name: Str) -> Customer { party_of(name, name) }

// The search alters any text that has a customer's name in it, and a request that quotes a saved
// text is then refused as out of date.
fn set_up_for_search(name: Str) -> Customer {
  customer = party_of(name, "old")
  change_and_undo(customer.staff[0])
  customer
}

// `subject` goes in the texts that it saves.
fn party_of(name: Str, subject: Str) -> Customer {
  (organizer, signed_out) = (signed_in("admin"), joined("old-{name}"))
  expect signed_out.post("/_calls/sign_out", "").status() == 204
  (player, player_id) = invited(name)
  (game_master, game_master_id) = invited("runs-{name}", :game_master)
  (leaver, leaver_id) = invited("left-{name}", :game_master)

  // Every player may know the parties' names, so those mustn't have `name` in them.
  party = organizer.send(Server.parties.list()).size + 1
  party_name = PartyName.of("Party {party}") else never
  organizer.send(Server.parties.add(Details { name: party_name, game_master_id }))
  game_master.send(Server.seats.add(party, player_id))
  play_two_sessions(subject, party, game_master, organizer)

  Customer {
    people: [copy player],
    staff: [copy game_master, copy organizer],  // They may see every party's data.
    staff_only: [
      "/_calls/closings/*",
      "/_calls/entries/*",
      "/_calls/exposures/*",
      "/_calls/history/*",
      "/_calls/people/*",
      "/_calls/parties/*",
      "/_calls/rulings/*",
      "/_calls/sample/*",
      "/_calls/seats/*",
      "/_calls/sessions/add",
      "/_calls/sessions/amend",
      "/_calls/sessions/remove",
    ],
    refused: [
      (signed_out, "/_calls/account/me"),
      (player, not_for_players),
      (game_master, not_for_game_masters),
    ],
    leavers: [(leaver, organizer.new_call(Server.people.set_disabled(leaver_id, true)))],
  }
}

// Takes entries through every state, so that the tests have a working request for each route.
fn play_two_sessions(subject: Str, party: Int, game_master: TestClient, organizer: TestClient) {
  title = Title.of("The tale of {subject}") else never
  note = Note.of("A secret of {subject}") else never
  place = Place.all[party]
  sitting = Session { title, first_day: 10, last_day: 20, places: [place, :harbor], recap: "" }
  first = game_master.send(Server.sessions.add(party, sitting))
  later =
    game_master.send(Server.sessions.add(party, Session { ..sitting, first_day: 30, last_day: 30 }))

  small = Score { ..secret(10, :tide_guild, 1, place: place), note }
  for _ in 0..2 { game_master.send(Server.entries.add(first, small)) }
  listed = game_master.send(Server.entries.of_session(first))
  _ = game_master.send(Server.entries.amend(listed[0].id, Edit.of(small, Score {
    ..small,
    points: 2,
  })))

  game_master.send(Server.entries.strike(Seen.of(listed[1])))
  _ = game_master.send(Server.entries.enter_again(listed[1].id, Edit.of(small, small)))

  expose_and_strike(subject, game_master, later, listed[0].id)

  // Each of these would overturn both sessions. The last is left waiting.
  for _ in 0..3 {
    game_master.send(Server.entries.add(first, Score { ..small, points: 9 }))
  }

  waiting = game_master.send(Server.entries.of_session(first)).filter_map(it => it.petition)
  expect waiting[0].affected.map(it => it.id) == [first, later]
  game_master.send(Server.rulings.withdraw(Seen.of(waiting[0])))
  organizer.send(Server.rulings.rule(Seen.of(waiting[1]), false, ""))
  expect organizer.send(Server.rulings.approve_all(first, Seen.of(waiting[..2]), "")).approved == 0

  for is_closed in [false, true] {
    seen = Seen.of(ListedSession { id: first, session: sitting })
    organizer.send(Server.closings.set_closed(seen, is_closed))
  }
}

// An exposure that counts is news for every party, so this leaves it struck.
fn expose_and_strike(subject: Str, game_master: TestClient, session: SessionId, hidden: EntryId) {
  told = exposures.Details { day: 30, account: Account.of("How {subject} heard") else never }
  (id, retold) = (EntryId { session, number: 1 }, exposures.Details { ..told, account: "Retold" })
  game_master.send(Server.exposures.add(session, hidden, told))
  _ = game_master.send(Server.exposures.amend(id, Edit.of(told, retold)))
  strike_exposure(game_master, session)
  _ = game_master.send(Server.exposures.enter_again(id, Edit.of(retold, told)))
  strike_exposure(game_master, session)
}

fn strike_exposure(game_master: TestClient, session: SessionId) {
  listed = game_master.send(Server.exposures.of_session(session))
  game_master.send(Server.exposures.strike(Seen.of(listed[0])))
}

// The search replays the set-up's requests, and one that's out of date is refused. Undoing a change
// makes its request current again.
fn change_and_undo(game_master: TestClient) {
  journal = game_master.send(Server.sessions.journals()).first_where(it => it.may_amend) else never
  ListedSession { id, session } = journal.sessions[0]
  [amended, twin, ..] = game_master.send(Server.entries.of_session(id)) else never
  _ = game_master.send(Server.entries.amend(amended.id, Edit.of(amended.score, twin.score)))

  struck = copy game_master.send(Server.exposures.of_session(journal.sessions[1].id))[0]
  _ = game_master.send(
    Server.exposures.enter_again(struck.id, Edit.of(struck.details, struck.details))
  )

  retold = Session { ..session, recap: "Retold" }
  _ = game_master.send(Server.sessions.amend(id, Edit.of(session, retold)))
  _ = game_master.send(Server.sessions.amend(id, Edit.of(retold, session)))

  spare = Session { ..session, first_day: 5, last_day: 5 }
  spare_id = game_master.send(Server.sessions.add(id.party, spare))
  longer = Session { ..spare, last_day: 12 }
  _ = game_master.send(Server.sessions.amend(spare_id, Edit.of(spare, longer)))
  _ = game_master.send(Server.sessions.amend(spare_id, Edit.of(longer, spare)))
  game_master.send(Server.sessions.remove(Seen.of(ListedSession { id: spare_id, session: spare })))
  _ = game_master.send(Server.sessions.add(id.party, spare))
}
