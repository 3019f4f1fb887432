// A card gives every stretch of days on which a place's holder would differ.
import calls { Seen }
import test_tabs { css, wait }
import server/scenarios
import ../share/standings { score }
import ./campaign { Cast, guild_holds_both, send_from_autumn }
import ./entries { fill_in }
import ./exposures { embers, longnight, midwinter }
import ./main { play }
import ./rulings

with scenarios, test_tabs

test "a card, and then its ruling, give the later days of a session" {
  play(() => {
    Cast { organizer, ann, bo, .. } = guild_holds_both()
    send_from_autumn(ann, [score(embers(2), :gull_runners, 9, place: :mirefen)])
    earlier = Seen.of(organizer.send(Server.rulings.waiting())[0].petition)
    expect organizer.open_tab("/rulings").texts(css(".petition .affected p"))
      == ["Mirefen on 1–3 Longnight 412: Tide Guild becomes Nobody"]

    bo.send(Server.entries.add(midwinter, score(longnight(3), :gull_runners, 1, place: :mirefen)))
    expect organizer.send(Server.rulings.rule(earlier, each(true, false), "")) fails e
      and e.code == "changed_elsewhere"
    both: List<Text> = [
      "Mirefen on 1–2 Longnight 412: Tide Guild becomes Nobody",
      "Mirefen on 3 Longnight 412: Tide Guild becomes Gull Runners",
    ]
    expect ann.open_tab("/sessions/1/1").texts(css(".entries .affected p")) == both
    tab = organizer.open_tab("/rulings")
    expect tab.texts(css(".petition .affected p")) == both

    tab.click("Approve: Something happened")
    expect tab.texts(css(".records .affected p")) == both
    expect bo.open_tab("/sessions/2/1").texts(css(".overturned .affected p")) == both
  })
}

test "a stretch stops at a day on which the holder wouldn't differ" {
  play(() => {
    Cast { organizer, ann, bo, .. } = guild_holds_both()
    bo.send(Server.entries.add(midwinter, score(longnight(2), :tide_guild, 20)))
    bo.send(Server.entries.add(midwinter, score(longnight(3), :tide_guild, -20)))
    tab = ann.open_tab("/sessions/1/1")
    fill_in(tab, "A plot", "Gull Runners", "9")
    tab.type("Day", "2 Embers")
    tab.click("Secret from players")
    wait(1s)
    both: List<Text> = [
      "Greywater Harbor on 1 Longnight 412: Tide Guild becomes Gull Runners Secret",
      "Greywater Harbor on 3 Longnight 412: Tide Guild becomes Gull Runners Secret",
    ]
    expect tab.texts(css("form .affected p")) == both
    tab.click("Send for a ruling")
    expect organizer.open_tab("/rulings").texts(css(".petition .affected p")) == both
  })
}
