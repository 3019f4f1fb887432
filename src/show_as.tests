// While "Show as" names a party, no notice quotes anything that was typed.
import test_tabs { BrowserTab, css, wait }
import server/scenarios
import ./campaign { guild_holds_both }
import ./entries { fill_in }
import ./main { play }

with scenarios, test_tabs

const words = "The harbormaster is their spy"

// Each of these begins on Autumn's page, and leaves a notice that quotes `words`.
type Mishap = amendment_left | exposure_left | typed_during_save

fn have(tab: BrowserTab, mishap: Mishap) {
  match mishap {
    :amendment_left => {
      tab.click("Amend: A bribe")
      tab.type("What happened", words)
      tab.type("Gain or loss", "7")
      tab.type("Place", "Greywater Harbor")
      wait(1s)
      tab.click("Moths, session 1: Midwinter")
      tab.back()
    }
    :exposure_left => {
      tab.click("Expose a secret")
      tab.click(css("[role=option]"))
      tab.type("How it came out", words)
      tab.back()
      tab.forward()
    }
    :typed_during_save => {
      fill_in(tab, "A ship docks", "Tide Guild", "1")
      tab.set_network(:late_reply(3s))
      tab.click("Add entry")
      fill_in(tab, words, "Iron Company", "2")
    }
  }

  wait(5s)
}

fn open_autumn() -> BrowserTab {
  tab = guild_holds_both().ann.open_tab("/sessions")
  tab.click(css("main li a", showing: "Autumn"))
  tab
}

test "a notice's quote isn't on the board, the places or the chronicle, and is kept for afterward" {
  play(() => {
    tab = open_autumn()
    have(tab, Mishap.all[each(0..Mishap.all.size)])
    tab.click("Board")
    expect tab.screen().contains(words)

    tab.type("Show as", "Oars see it")
    expect not tab.screen().contains(words)
    for screen in ["Places", "Chronicle", "Board"] {
      tab.click(screen)
      expect not tab.screen().contains(words)
    }

    tab.type("Show as", "Game masters see it, with secrets")
    expect tab.screen().contains(words)
  })
}
