import server/access_test { Customer }
import server/request_search
import server/scenarios { anonymous }
import server/two_worlds
import ../share/standings { Note, Score, score }
import ./account { joined, signed_in }
import ./campaign { played }
import ./main { play }
import ./parties { Details }
import ./people { invited }
import ./session { Title }
import ./state { PartyName }
import ./seats
import ./entries

// This fails if a player can see another party's sessions, or use what's only for game masters. It
// finds each export by itself.
test "each route keeps the parties apart" with scenarios {
  set_time_limit(5m)
  access_test.run(play, set_up_party, [
    :shared("/_calls/account/join"),
    :shared("/_calls/reset/*"),
  ])
}

test "no request breaks a rule, or panics" (seed: request_search.Seed) with scenarios {
  set_time_limit(10m)
  request_search.run(play, seed, set_up_party)
}

// This plays a scene twice, changing only a secret, and fails if any route then sends an outsider
// something different. knowledge.tests does the same for the campaign's secrets.
test "only game masters can tell what a member's email address is" with scenarios {
  set_time_limit(5m)
  two_worlds.run(play, worlds => {
    (admin, (bo, _)) = (signed_in("admin"), invited("bo"))
    _ = worlds.secretly_either(
      owner: admin,
      outsiders: [bo, anonymous()],
      () => admin.post_call(Server.people.invite("Ann", "ann@example.com", :player)),
      () => admin.post_call(Server.people.invite("Ann", "amy@example.com", :player)),
    )
  })
}

// Each of these lists what a role may use after `except`, so that a route that's added later is
// refused too.
const not_for_players = """
  /_calls/* except /_calls/account/* /_calls/reset/* /_calls/session /_calls/sign_out /_calls/live
  /_calls/story/so_far /_calls/sessions/journals /_calls/sessions/one
  """

const not_for_game_masters = """
  /_calls/people/* /_calls/parties/* /_calls/rulings/rule /_calls/sample/*
  except /_calls/people/list /_calls/people/invite
  /_calls/people/withdraw /_calls/people/set_disabled /_calls/parties/list
  /_calls/parties/game_masters
  """

// This is called for each of two parties, on one server. If the test can't make an export work, it
// prints a line to add here, and a release waits for that.
fn set_up_party(name: Str) -> Customer {
  (organizer, signed_out) = (signed_in("admin"), joined("old-{name}"))
  expect signed_out.post("/_calls/sign_out", "").status() == 204
  (player, player_id) = invited(name)
  (game_master, game_master_id) = invited("runs-{name}", :game_master)
  (leaver, leaver_id) = invited("left-{name}", :game_master)

  // Every player may know the parties' names, so those mustn't have `name` in them.
  party = organizer.send(Server.parties.list()).size + 1
  party_name = PartyName.of("Party {party}") else never
  organizer.send(Server.parties.add(Details { name: party_name, game_master_id }))
  game_master.send(Server.seats.add(party, player_id))
  title = Title.of("The tale of {name}") else never
  session = played(game_master, party, title, 10, 20)
  note = Note.of("A secret of {name}") else never
  game_master.send(Server.entries.add(session, Score {
    ..score(10, :tide_guild, 9),
    note,
    is_secret: true,
  }))

  Customer {
    people: [copy player],
    staff: [copy game_master, copy organizer],  // They may see every party's data.
    staff_only: [
      "/_calls/entries/*",
      "/_calls/history/*",
      "/_calls/people/*",
      "/_calls/parties/*",
      "/_calls/rulings/*",
      "/_calls/sample/*",
      "/_calls/seats/*",
      "/_calls/sessions/add",
      "/_calls/sessions/amend",
      "/_calls/sessions/remove",
    ],
    refused: [
      (signed_out, "/_calls/account/me"),
      (player, not_for_players),
      (game_master, not_for_game_masters),
    ],
    leavers: [(leaver, organizer.new_call(Server.people.set_disabled(leaver_id, true)))],
  }
}
