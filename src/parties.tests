import test_tabs { css }
import server/scenarios
import ./account { signed_in }
import ./main { play }
import ./people { invited }

test "the organizer adds a party, renames it and hands it over" with scenarios, test_tabs {
  play(() => {
    _ = (invited("ann", :game_master), invited("bo", :game_master))
    tab = signed_in("admin").open_tab("/parties")
    tab.click("Add a party")
    tab.type("Name", "Oars")
    tab.type("Game master", "ann")
    tab.click("Save")
    expect tab.texts(css(".party hgroup")) == ["Oars Run by ann"]

    tab.click("Edit Oars")
    tab.type("Name", "Gilded Oars")
    tab.type("Game master", "bo")
    tab.click("Save")
    expect tab.texts(css(".party hgroup")) == ["Gilded Oars Run by bo"]
  })
}

test "a party needs the organizer, a game master and a name of its own" with scenarios {
  play(() => {
    ((ann, ann_id), (_, pia_id)) = (invited("ann", :game_master), invited("pia"))
    (organizer, oars) = (signed_in("admin"), Details { name: "Oars", game_master_id: ann_id })
    expect ann.send(Server.parties.add(oars)) fails e
      and e.message == "Only an organizer can do that."
    expect organizer.send(Server.parties.add(Details { ..oars, game_master_id: pia_id })) fails e
      and e.message == "Choose one of the game masters."

    organizer.send(Server.parties.add(oars))
    expect organizer.send(Server.parties.add(Details { ..oars, name: "OARS" })) fails e
      and e.message == "Another party has that name."
    expect ann.send(Server.parties.update(1, Edit.of(oars, oars))) fails e and e.kind is :forbidden
  })
}
