// While "Show as" names a party, no notice quotes anything that was typed.
import test_tabs { BrowserTab, css, wait }
import server/scenarios
import ../share/standings { Score, secret }
import ./campaign { guild_holds_both, send_from_autumn }
import ./entries { fill_in }
import ./exposures { embers }
import ./main { play }

with scenarios, test_tabs

const words = "The harbormaster is their spy"

// Each of these begins on Autumn's page, and leaves a notice that quotes `words`.
type Mishap = amendment_left | exposure_left | typed_during_save

fn have(tab: BrowserTab, mishap: Mishap) {
  match mishap {
    :amendment_left => {
      tab.click("Amend: A bribe")
      tab.type("What happened", words)
      tab.type("Gain or loss", "7")
      tab.type("Place", "Greywater Harbor")
      wait(1s)
      tab.click("Moths, session 1: Midwinter")
      tab.back()
    }
    :exposure_left => {
      tab.click("Expose a secret")
      tab.click(css("[role=option]"))
      tab.type("How it came out", words)
      tab.back()
      tab.forward()
    }
    :typed_during_save => {
      fill_in(tab, "A ship docks", "Tide Guild", "1")
      tab.set_network(:late_reply(3s))
      tab.click("Add entry")
      fill_in(tab, words, "Iron Company", "2")
    }
  }

  wait(5s)
}

fn open_autumn() -> BrowserTab {
  tab = guild_holds_both().ann.open_tab("/sessions")
  tab.click(css("main li a", showing: "Autumn"))
  tab
}

test "a notice's quote isn't on the board, the places or the chronicle, and is kept for afterward" {
  play(() => {
    tab = open_autumn()
    have(tab, Mishap.all[each(0..Mishap.all.size)])
    tab.click("Board")
    expect tab.screen().contains(words)

    tab.type("Show as", "Oars see it")
    expect not tab.screen().contains(words)
    for screen in ["Places", "Chronicle", "Board"] {
      tab.click(screen)
      expect not tab.screen().contains(words)
    }

    tab.type("Show as", "Game masters see it, with secrets")
    expect tab.screen().contains(words)
  })
}

// Each of these puts `words` in a field or a question on Autumn's page.
type Start = new_entry | amendment | exposure | session | question

fn begin(tab: BrowserTab, start: Start) {
  match start {
    :new_entry => fill_in(tab, words, "Iron Company", "2")
    :amendment => {
      tab.click("Amend: A bribe")
      tab.type("What happened", words)
    }
    :exposure => {
      tab.click("Expose a secret")
      tab.click(css("[role=option]", showing: "A bribe"))
      tab.type("How it came out", words)
    }
    :session => {
      tab.click("Amend session")
      tab.type("Title", words)
    }
    :question => tab.click("Strike: {words}")
  }
}

// What may happen while the screen is turned, to bring a notice up or to move one.
type Move = revisit | reload | outage | account | session_ends

test "whatever was being typed, and whatever happens next, a turned screen doesn't show it" {
  set_time_limit(5m)
  play(() => {
    ann = guild_holds_both().ann
    send_from_autumn(ann, [Score { ..secret(embers(1), :ashen_court, 1), note: words }])
    tab = ann.open_tab("/?party=1")
    tab.click("Places")
    tab.type("Show as", "Game masters see it, with secrets")
    tab.click("Sessions")
    tab.click(css("main li a", showing: "Autumn"))
    start = Start.all[each(0..Start.all.size)]
    begin(tab, start)
    if start is :amendment | :exposure and each(false, true) {
      tab.set_network(:lost_request(100))  // so that its save fails later
      tab.press("enter")
    }

    for _ in 0..3 { tab.back() }
    wait(1m)
    tab.set_network(:ok)
    wait(10s)
    expect tab.address() == "/?party=1" and not tab.screen().contains(words)

    match Move.all[each(0..Move.all.size)] {
      :revisit => {
        for _ in 0..3 { tab.forward() }
        for _ in 0..3 { tab.back() }
      }
      :reload => tab.reload()
      :outage => {
        tab.set_network(:offline)
        tab.click("Chronicle")
      }
      :account => tab.click("ann")
      :session_ends => {
        _ = ann.post("/_calls/sign_out", "")
        tab.click("Day before")
      }
    }

    wait(1m)
    expect not tab.screen().contains(words)
  })
}

test "a notice that quotes nothing still appears" {
  play(() => {
    tab = guild_holds_both().ann.open_tab(each("/", "/?party=1"))
    tab.set_network(:offline)
    tab.type("Show as", "Moths see it")
    wait(1m)
    expect tab.screen().contains("This page couldn't be brought up to date.")
  })
}
