// Only pressing a ruling's button makes a ruling.
import test_tabs { css, wait }
import server/scenarios { TestClient }
import ../share/standings { score }
import ./campaign { Cast, guild_holds_both, send_from_autumn }
import ./closings
import ./exposures { embers, midwinter }
import ./main { play }
import ./rulings

with scenarios, test_tabs

fn three_are_waiting() -> Cast {
  people = guild_holds_both()
  send_from_autumn(people.ann, [
    score(embers(2), :gull_runners, 9),
    score(embers(2), :gull_runners, 10),
    score(embers(2), :gull_runners, 11),
  ])

  people
}

// The points of each change that waits.
fn waiting(who: TestClient) -> List<Int> {
  who.send(Server.rulings.waiting()).filter_map(it => Int(try it.petition.fact?.as_score()?.points))
}

const first_card = ".petitions > h2 + .petition"

test "Enter in a reason rules on nothing, whichever key is held" {
  play(() => {
    organizer = three_are_waiting().organizer
    tab = organizer.open_tab("/rulings")
    reasons = [css("{first_card} [name=reason]"), css(".approve-all [name=reason]")]
    for reason in reasons {
      tab.type(reason, "Fair enough, but")
      for key in ["enter", "shift+enter", "ctrl+enter", "alt+enter", "meta+enter"] {
        tab.press_in(reason, key)
        wait(1s)
        expect waiting(organizer) == [9, 10, 11]
      }
    }

    for reason in reasons { expect tab.value(reason) == "Fair enough, but" }
    expect not organizer.send(Server.closings.of_session(midwinter)).is_closed
  })
}

// Each of `keys`, with every choice of keys to hold.
fn chords(keys: [Text]) -> List<Text> {
  var found = keys.map(key => copy key)
  for held in ["shift", "ctrl", "alt", "meta"] { found += found.map(it => "{held}+{it}") }
  found
}

test "nothing but a button makes a ruling" {
  play(() => {
    organizer = three_are_waiting().organizer
    tab = organizer.open_tab("/rulings")
    form = each(first_card + " form", ".approve-all")
    reason = css("{form} [name=reason]")
    tab.type(reason, "Fair enough, but")
    if each(true, false) {
      for chord in chords(["enter", "escape", "tab"]) { tab.press_in(reason, chord) }
    } else {
      // A phone's keyboard can send a form with no key that the page would know for Enter.
      tab.fire_event(css(form), "submit")
    }

    wait(1s)
    expect waiting(organizer) == [9, 10, 11] and tab.count(css(".form-error")) == 0
  })
}

test "each ruling's button works from the keyboard, and saves its reason" {
  play(() => {
    organizer = three_are_waiting().organizer
    tab = organizer.open_tab("/rulings")
    (form, button, verdict, count) = each(
      (first_card, ".primary", "Approved", 1),
      (first_card, ":not(.primary)", "Rejected", 1),
      (".approve-all", "", "Approved", 3),
    )

    tab.type(css("{form} [name=reason]"), "Fair enough")
    tab.press_in(css("{form} button{button}"), each("enter", "space"))
    wait(1s)
    expect waiting(organizer) == [9, 10, 11][count..]
    expect tab.texts(css(".verdict > p"))
      == List.filled(count, "{verdict} by Organizer: “Fair enough”")
  })
}
