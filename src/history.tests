import calls { Edit }
import test_tabs { css, wait }
import server/scenarios
import ./entries
import ./main { play }
import ./rulings { coup, harbor_is_held, siege }

test "a rejection and then an approval are both on record, where each game master will look"
    with scenarios, test_tabs {
  play(() => {
    people = harbor_is_held()
    (organizer, feast) =
      (people.organizer.open_tab("/rulings"), people.bo.open_tab("/sessions/2/1"))
    people.ann.send(Server.entries.add(siege, coup()))
    wait(2s)
    organizer.type("Reason, for the game masters (optional)", "Too sudden")
    organizer.click("Reject: A coup on the docks")
    wait(2s)
    expect feast.count(css(".overturned")) == 0

    _ = people.ann.send(
      Server.entries.enter_again(EntryId { session: siege, number: 2 }, Edit.of(coup(), coup()))
    )
    wait(2s)
    organizer.click("Approve: A coup on the docks")
    wait(2s)
    verdicts = css(".verdict > p")
    expect organizer.texts(verdicts)
      == ["Approved by Organizer.", "Rejected by Organizer: “Too sudden”"]
    expect feast.texts(css(".overturned .verdict")) == [
      "Approved by Organizer. It overturned: Moths, session 1: The feast Greywater Harbor on 1–3 Longnight 412: Tide Guild becomes Gull Runners",
    ]

    ann = people.ann.open_tab("/sessions/1/1")
    ann.click("History (3 changes)")
    expect ann.texts(css(".history header .badge")) == ["Approved", "Rejected", "Recorded"]
    expect ann.count(css(".overturned")) == 0
    expect people.quin.open_tab("/sessions/2/1").count(css(".overturned, .history")) == 0
  })
}
