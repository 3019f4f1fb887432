import test_tabs { becomes_true, css, wait }
import server/scenarios
import ./account { joined }
import ./campaign { cast, moths, oars }
import ./main { play }
import ./people { id_of }
import ./story

test "a newcomer sees the campaign only while they have a seat" with scenarios, test_tabs {
  play(() => {
    desk = cast().ann.open_tab("/parties")
    newcomer = joined("rae").open_tab("/")
    waiting = "You aren't in a party yet. Ask your game master for a seat."
    expect newcomer.is_visible(waiting)

    wait(3s)
    desk.type("Player to seat with Oars", "rae (rae@example.com)")
    desk.click("Seat with Oars")
    expect desk.texts(css(".party li strong")) == ["pia", "rae", "quin"]
    expect becomes_true(15s, () => not newcomer.is_visible(waiting))

    expect not desk.is_visible("Unseat quin")
    desk.click("Unseat rae")
    expect becomes_true(15s, () => newcomer.is_visible(waiting))
  })
}

test "a game master changes only their own party's seats" with scenarios {
  play(() => {
    people = cast()
    (ann, quin_id) = (copy people.ann, id_of(people.organizer, "quin"))
    expect ann.send(Server.seats.remove(moths, quin_id)) fails e and e.kind is :forbidden
    expect ann.send(Server.seats.add(oars, quin_id)) fails e
      and e.message == "They already have a seat with Moths."
    expect people.quin.send(Server.seats.add(oars, quin_id)) fails e and e.kind is :forbidden
    ann.send(Server.seats.remove(oars, quin_id))
    expect people.quin.send(Server.story.so_far(none)).party == "Moths"

    people.organizer.send(Server.seats.remove(moths, quin_id))
    expect ann.send(Server.seats.add(moths, quin_id)) fails e and e.kind is :forbidden
    people.organizer.send(Server.seats.add(oars, quin_id))
    expect people.quin.send(Server.story.so_far(none)).party == "Oars"
  })
}
