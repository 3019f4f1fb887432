import test_tabs { css }
import server/scenarios
import ../share/calendar { Day }
import ../share/standings { score }
import ./campaign { cast, moths, oars, played, session_on }
import ./entries
import ./main { play }
import ./story { two_seasons }

with scenarios

test "a game master records a session, amends it and deletes it" with test_tabs {
  play(() => {
    tab = cast().ann.open_tab("/sessions")
    expect not tab.is_visible("New session for Moths")
    tab.click("New session for Oars")
    tab.type("Title", "The Customs House")
    tab.type("First day: month", "Embers")
    tab.type("First day: date", "12")
    tab.type("Last day: date", "11")
    tab.click("Save")
    expect tab.is_visible("Tick at least one place.")
    tab.click("Greywater Harbor")
    tab.click("Save")
    expect tab.is_visible("A session has to end on or after its first day, and within a year.")
    tab.type("Last day: date", "15")
    tab.click("Save")
    expect tab.is_visible("Oars, session 1 · 12–15 Embers 412")

    tab.click("Amend session")
    tab.type("Last day: month", "Longnight")
    expect tab.has_text(css(".alert"), "That's 60 days on.")
    tab.type("Last day: month", "Frost")
    expect tab.count(css(".alert")) == 0
    tab.click("Save")
    expect tab.is_visible("Oars, session 1 · 12 Embers – 15 Frost 412")

    tab.click("Delete session")
    tab.click("Delete")
    expect tab.address() == "/sessions" and tab.count(css(".journal li")) == 0
  })
}

test "Escape doesn't throw a recap away" with test_tabs {
  play(() => {
    tab = cast().ann.open_tab("/sessions")
    tab.click("New session for Oars")
    tab.type("Recap, for your players", "An hour's writing")
    tab.press("escape")
    expect tab.is_visible("Discard what you've entered?")
    tab.click("Keep editing")
    expect tab.value("Recap, for your players") == "An hour's writing"
  })
}

test "a party's date is the furthest day that it has played, even after a flashback"
    with test_tabs {
  play(() => {
    people = cast()
    _ = played(people.ann, oars, "The siege", 160, 164)
    _ = played(people.ann, oars, "Long ago", 3, 3)
    _ = played(people.bo, moths, "The feast", 210, 210)
    tab = people.pia.open_tab("/sessions")
    expect tab.texts(css(".journal hgroup")) == ["Oars Run by ann · now at 15 Embers 412"]
    expect tab.texts(css(".journal li")) == [
      "1 The siege 11–15 Embers 412 · Greywater Harbor",
      "2 Long ago 4 Thaw 412 · Greywater Harbor",
    ]
    expect not tab.is_visible("New session for Oars")
  })
}

test "nobody but a party's game master records, amends or deletes its sessions" {
  play(() => {
    people = cast()
    id = played(people.ann, oars, "The siege", 160, 164)
    (saved, other) = (session_on("The siege", 160, 164), session_on("Mine now", 1, 2))
    for who in [copy people.bo, copy people.organizer, copy people.pia] {
      expect who.send(Server.sessions.add(oars, other)) fails e and e.kind is :forbidden
      expect who.send(Server.sessions.amend(id, Edit.of(saved, other))) fails e
        and e.kind is :forbidden
      expect who.send(Server.sessions.remove(Seen.of(ListedSession { id, session: saved }))) fails e
        and e.kind is :forbidden
    }

    expect people.bo.send(Server.sessions.add(oars, other)) fails e
      and e.message == "Only the game master of Oars can change its sessions."
    expect people.bo.send(Server.sessions.one(id)).listed.session == saved
    expect people.quin.send(Server.sessions.one(id)) fails e and e.kind is :not_found
  })
}

test "a screen that's out of date can't amend or delete a session" {
  play(() => {
    ann = cast().ann
    id = played(ann, oars, "The siege", 160, 164)
    stale = session_on("The siege", 160, 164)
    _ = ann.send(Server.sessions.amend(id, Edit.of(stale, session_on("The long siege", 160, 170))))
    expect ann.send(
      Server.sessions.amend(id, Edit.of(stale, session_on("A raid", 160, 160)))
    ) fails e and e.code == "changed_elsewhere"
    expect ann.send(Server.sessions.remove(Seen.of(ListedSession { id, session: stale }))) fails e
      and e.code == "changed_elsewhere"
  })
}

test "a session shows its own scores and who held its places, as its reader knows them"
    with test_tabs {
  play(() => {
    people = two_seasons()
    (pia, ann) = (people.pia.open_tab("/sessions/1/1"), people.ann.open_tab("/sessions/1/1"))
    expect pia.texts(css(".holdings div")) == ["Greywater Harbor Nobody becomes Tide Guild"]
    expect pia.texts(css(".entries .points")) == ["+6", "−2"]
    expect ann.texts(css(".holdings div")) == ["Greywater Harbor Nobody becomes Gull Runners"]
    expect ann.texts(css(".entries .points")) == ["+6", "+8", "−2"]
    expect not ann.is_visible("Delete session")
  })
}

test "a session's holders are those of its eve and its last day, whatever came later" {
  play(() => {
    people = cast()
    first = played(people.ann, oars, "The landing", 0, 9)
    people.ann.send(Server.entries.add(first, score(0, :reed_clans, 5)))
    people.ann.send(Server.entries.add(first, score(9, :iron_company, 6)))
    second = played(people.ann, oars, "The siege", 10, 14)
    people.ann.send(Server.entries.add(second, score(10, :ashen_court, 7)))
    people.ann.send(Server.entries.add(second, score(14, :tide_guild, 8)))
    third = played(people.ann, oars, "The morning after", 15, 15)
    people.ann.send(Server.entries.add(third, score(15, :gull_runners, 9)))
    for who in [copy people.pia, copy people.ann] {
      expect who.send(Server.sessions.one(first)).holdings
        == [Holding { place: :harbor, before: none, after: :iron_company }]
      expect who.send(Server.sessions.one(second)).holdings
        == [Holding { place: :harbor, before: :iron_company, after: :tide_guild }]
    }
  })
}

test "the timeline puts each session on its days, and a player's has only their own"
    with test_tabs {
  play(() => {
    people = cast()
    _ = played(people.ann, oars, "The siege", 162, 167)
    _ = played(people.bo, moths, "The thaw", 240, 251)
    tab = people.ann.open_tab("/sessions")
    expect tab.texts(css(".months span"))
      == ["Embers 412", "Frost 412", "Longnight 412", "Thaw 413"]
    expect tab.attribute("The siege, 13–18 Embers 412", "style") == "left: 10%; width: 5%;"
    expect tab.attribute("The thaw, 1–12 Thaw 413", "style") == "left: 75%; width: 10%;"
    expect people.pia.open_tab("/sessions").texts(css(".timeline")) == ["Embers 412 Oars 1"]
  })
}

test "the timeline shows the whole number of every session, however short or close" with test_tabs {
  set_time_limit(2m)
  play(() => {
    people = cast()
    _ = played(people.ann, oars, "Long ago", 0, 20)
    for day in 228..=239 {
      _ = played(people.ann, oars, "A day out", Day(day), Day(day))
    }

    tab = people.pia.open_tab("/sessions")
    tab.resize(800, 800)
    (frame, bars) = (tab.bounding_box(css(".timeline")), tab.bounding_boxes(css(".timeline a")))
    expect bars.size == 13 and not tab.overflows_horizontally(css(".timeline a"))
    for i, bar in bars {
      expect bar.x + bar.width <= frame.x + frame.width
      expect not bars[..i].any(other => other.overlaps(bar))
    }
  })
}

test "the timeline opens at a game master's own date, and at the end for the organizer"
    with test_tabs {
  set_time_limit(2m)
  play(() => {
    people = cast()
    _ = played(people.bo, moths, "Long ago", 0, 5)
    _ = played(people.ann, oars, "The siege", 400, 405)
    _ = played(people.bo, moths, "Years on", 900, 905)
    (who, shown) = each(
      (people.ann, "The siege, 11–16 Embers 413"),
      (people.bo, "Years on, 1–6 Frost 415"),
      (people.organizer, "Years on, 1–6 Frost 415"),
    )

    tab = who.open_tab("/sessions")
    (frame, bar) = (tab.bounding_box(css(".timeline")), tab.bounding_box(shown))
    expect frame.x + frame.width / 2.0 < bar.x and bar.x + bar.width < frame.x + frame.width
  })
}

test "a long journal shows its latest sessions, until the rest are asked for" with test_tabs {
  play(() => {
    people = cast()
    for day in 1..=7 {
      _ = played(people.ann, oars, "A day out", Day(day), Day(day))
    }

    tab = people.pia.open_tab("/sessions")
    expect tab.texts(css(".numeral")) == ["7", "6", "5", "4", "3"]
    tab.click("Show 2 earlier sessions")
    expect tab.count(css(".numeral")) == 7
  })
}
