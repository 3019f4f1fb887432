import calls { Edit }
import test_tabs { css, wait }
import server/scenarios
import ./account { signed_in }
import ./campaign { Cast }
import ./main { play }
import ./parties { Details }
import ./people { invited }
import ./seats
import ./story { board }
import ./entries

// The sample, in which Ann has the Gilded Oars and Pia, and Bo has the Moths and Quin.
pub fn sample_cast() -> Cast {
  organizer = signed_in("admin")
  organizer.send(Server.sample.load())
  var people = List<scenarios.TestClient>()
  for (id, runner, player) in [(1, "Ann", "Pia"), (2, "Bo", "Quin")] {
    ((game_master, game_master_id), (seated, player_id)) =
      (invited(runner, :game_master), invited(player))
    was = copy organizer.send(Server.parties.list())[id - 1].details
    _ = organizer.send(Server.parties.update(id, Edit.of(was, Details { ..was, game_master_id })))
    game_master.send(Server.seats.add(id, player_id))
    people += [game_master, seated]
  }

  Cast { organizer, ann: people[0], pia: people[1], bo: people[2], quin: people[3] }
}

test "the organizer loads the sample once, and it has an exposure, and two changes to rule on"
    with scenarios, test_tabs {
  play(() => {
    expect invited("ann", :game_master).0.send(Server.sample.load()) fails e
      and e.kind is :forbidden
    organizer = signed_in("admin")
    tab = organizer.open_tab("/parties")
    tab.click("Load a sample campaign")
    tab.click("Load it")
    expect tab.texts(css("nav .badge")) == ["2"]
    tab.click("Go to where Moths are")
    expect board(tab) == [
      "Lantern Order Holds Old Light, Cinderdeep · +6 in secret 25",
      "Tide Guild Holds Greywater Harbor 22",
      "Reed Clans Holds Salt Road, Mirefen 19",
      "Gull Runners +4 in secret 13",
      "Ashen Court Holds Crown Hill 12",
      "Iron Company 12",
    ]
    tab.click("Day before")
    expect board(tab).has("Ashen Court Holds Crown Hill · +5 in secret 16")
    tab.click("Chronicle")
    tab.type(css("input[type=search]"), "exposed")
    wait(1s)
    expect tab.texts(css("tbody .note")) == ["A cousin promises the Company the duchy"]
    expect organizer.send(Server.sample.load()) fails e and e.kind is :invalid
  })
}

test "a party's new game master takes over its sessions" with scenarios {
  play(() => {
    people = sample_cast()
    (session, score) = (sample_story.late_entries[0].0, sample_story.chapters[5].scores[1])
    expect people.organizer.send(Server.entries.add(session, score)) fails e
      and e.kind is :forbidden
    people.ann.send(Server.entries.add(session, score))
  })
}
