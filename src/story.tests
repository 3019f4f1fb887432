import test_tabs { BrowserTab, becomes_true, css, wait }
import server/scenarios
import ../share/standings { score, secret }
import ./campaign { Cast, cast, moths, oars, played }
import ./entries
import ./main { play }

with scenarios

// The Oars have reached 15 Embers, which is day 164, and the Moths have reached Midwinter.
pub fn two_seasons() -> Cast {
  people = cast()
  autumn = played(people.ann, oars, "The siege", 160, 164)
  for scored in [
    score(160, :tide_guild, 6), secret(161, :gull_runners, 8), score(164, :ashen_court, -2),
  ] {
    people.ann.send(Server.entries.add(autumn, scored))
  }

  winter = played(people.bo, moths, "The long road", 163, 210)
  for scored in [score(165, :reed_clans, 20, place: :mirefen), score(210, :tide_guild, 1)] {
    people.bo.send(Server.entries.add(winter, scored))
  }

  people.bo.send(Server.entries.add(winter, score(164, :iron_company, 3, place: none)))
  people
}

pub fn board(tab: BrowserTab) -> List<Text> { tab.texts(css(".standings li")) }

fn date(tab: BrowserTab) -> Text { tab.texts(css("output")).join("") }

const autumn_for_players: List<Text> = [
  "Tide Guild Holds Greywater Harbor 6",
  "Iron Company 3",
  "Gull Runners 0",
  "Lantern Order 0",
  "Reed Clans 0",
  "Ashen Court −2",
]

test "a player's board stops at their party's date, and has no secrets in it" with test_tabs {
  play(() => {
    tab = two_seasons().pia.open_tab(each("/", "/?day=210", "/?party=1&day=9999999"))
    expect board(tab) == autumn_for_players
    expect date(tab) == "15 Embers 412 Late autumn" and tab.is_disabled("Day after")
    expect tab.texts(css(".bookmarks button")) == ["Oars 15 Embers"]
    expect not tab.is_visible("Show as")

    tab.click("Day before")
    expect date(tab) == "14 Embers 412 Late autumn"
    expect board(tab).has("Iron Company 0") and board(tab).has("Ashen Court 0")
    tab.type("Day of the story", "159")
    expect board(tab).has("Tide Guild 0")
  })
}

test "a game master's board has the secrets and every day, or just what a party knows"
    with test_tabs {
  play(() => {
    tab = two_seasons().ann.open_tab("/")
    expect date(tab) == "15 Embers 412 Late autumn"
    expect board(tab)[..2]
      == ["Gull Runners Holds Greywater Harbor · +8 in secret 8", "Tide Guild 6"]
    expect tab.attribute(css(".pins [data-tip=Moths]"), "style") == "left: 100%;"

    tab.type("Day of the story", "160")
    expect board(tab).has("Gull Runners 0")
    tab.click("Go to where Moths are")
    expect date(tab) == "1 Longnight 412 Midwinter"
    expect board(tab)[0] == "Reed Clans Holds Mirefen 20" and board(tab)[2] == "Tide Guild 7"

    tab.type("Show as", "Oars see it")
    expect board(tab) == autumn_for_players and date(tab) == "15 Embers 412 Late autumn"
  })
}

test "the bookmarks give their year once the reader's story spans more than one" with test_tabs {
  play(() => {
    people = two_seasons()
    _ = played(people.bo, moths, "The thaw", 240, 240)
    bookmarks = css(".bookmarks button")
    expect people.ann.open_tab("/").texts(bookmarks) == ["Oars 15 Embers 412", "Moths 1 Thaw 413"]
    expect people.quin.open_tab("/").texts(bookmarks) == ["Moths 1 Thaw 413"]
    expect people.pia.open_tab("/").texts(bookmarks) == ["Oars 15 Embers"]
  })
}

test "a player can't look through another party's eyes" {
  play(() => {
    people = two_seasons()
    expect people.pia.send(Server.story.so_far(moths)) fails e and e.kind is :forbidden
    expect people.bo.send(Server.story.so_far(oars)) == people.pia.send(Server.story.so_far(none))
  })
}

test "an open board follows new entries, and moves on with its party" with test_tabs {
  play(() => {
    people = two_seasons()
    tab = people.pia.open_tab("/")
    session = played(people.ann, oars, "The morning after", 165, 165)
    expect becomes_true(2s, () => board(tab)[0] == "Reed Clans Holds Mirefen 20")
    people.ann.send(Server.entries.add(session, score(165, :reed_clans, -4, place: none)))
    expect becomes_true(2s, () => board(tab)[0] == "Reed Clans Holds Mirefen 16")
    expect date(tab) == "16 Embers 412 Late autumn"
  })
}

test "before anything has been played, every faction is at zero" with test_tabs {
  play(() => {
    tab = cast().pia.open_tab("/")
    expect tab.texts(css(".standings strong")) == List.filled(6, "0")
    expect tab.has_text(css("main"), "The story hasn't begun.")
  })
}

test "the map and each place's figures follow the date, and what the reader may know"
    with test_tabs {
  play(() => {
    people = two_seasons()
    (pia, ann) = (people.pia.open_tab("/places"), people.ann.open_tab("/places"))
    (harbor, contenders) =
      (css(".places li:first-child .reigns span"), css(".places li:first-child .contenders > span"))
    expect pia.texts(css(".region.of-tide_guild .place")) == ["Greywater Harbor"]
    expect pia.count(css(".region.of-nobody")) == 5 and pia.count(harbor) == 2
    expect pia.texts(contenders) == ["Tide Guild 6", "Ashen Court −2"]
    expect pia.attribute(css(".reigns .of-tide_guild"), "data-tip")
      == "Tide Guild, 11–15 Embers 412"

    // Pia's strips cover days 150 to 164, of which 157 is the middle one.
    expect pia.attribute(css(".reigns .of-tide_guild"), "style") == "--days: 5;"
    pia.visit("/places?day=157")
    expect pia.attribute(css(".places li:first-child i"), "style") == "left: 50%;"

    expect ann.texts(css(".region.of-gull_runners .place")) == ["Greywater Harbor"]
    expect ann.count(css(".region.of-nobody")) == 5 and ann.count(harbor) == 3
    ann.click("Go to where Moths are")
    expect ann.texts(css(".region.of-reed_clans .place")) == ["Mirefen"]
    expect ann.texts(contenders) == ["Gull Runners 8", "Tide Guild 7", "Ashen Court −2"]
  })
}

test "the chronicle lists what the reader may know, latest first" with test_tabs {
  play(() => {
    people = two_seasons()
    expect people.pia.open_tab("/chronicle").texts(css("tbody tr")) == [
      "Something happened 15 Embers 412 Ashen Court −2 Greywater Harbor Oars, session 1",
      "Something happened 15 Embers 412 Iron Company +3 — Moths",
      "Something happened 11 Embers 412 Tide Guild +6 Greywater Harbor Oars, session 1",
    ]

    expect people.pia.open_tab("/chronicle").count(css("tbody a")) == 2

    ann = people.ann.open_tab("/chronicle")
    expect ann.count(css("tbody a")) == 6
    expect ann.texts(css("tbody .points")) == ["+1", "+20", "−2", "+3", "+8", "+6"]
    ann.type(css("input[type=search]"), "hidden")
    wait(1s)
    expect ann.texts(css("tbody tr")) == [
      "Something hidden happened Secret 12 Embers 412 Gull Runners +8 Greywater Harbor Oars, session 1",
    ]
  })
}

test "the chronicle's search finds a date as it's shown" with test_tabs {
  play(() => {
    tab = two_seasons().ann.open_tab("/chronicle")
    (date_shown, points) = each(("Longnight", "+1"), ("11 Embers", "+6"))
    tab.type(css("input[type=search]"), date_shown)
    wait(1s)
    expect tab.texts(css("tbody .points")) == [points]
  })
}

test "a screen that's turned toward the players stays so from the board to the chronicle"
    with test_tabs {
  play(() => {
    tab = two_seasons().ann.open_tab("/")
    tab.type("Show as", "Oars see it")
    tab.click("Day before")
    tab.click("Places")
    expect tab.texts(css(".region.of-tide_guild .place")) == ["Greywater Harbor"]
    expect date(tab) == "14 Embers 412 Late autumn"
    tab.click("Chronicle")
    expect tab.texts(css("tbody .points")) == ["−2", "+3", "+6"]
    tab.click("Saltmarch")
    expect tab.is_visible("Standings, as Oars know them")
    expect tab.texts(css("nav a")) == ["Board", "Places", "Chronicle"]
    tab.type("Show as", "Game masters see it, with secrets")
    expect tab.texts(css("nav a"))[3..] == ["Sessions", "Rulings", "Parties"]
  })
}

test "a chronicle that's turned toward the players has no link to a session's secrets"
    with test_tabs {
  play(() => {
    tab = two_seasons().ann.open_tab("/chronicle")
    tab.type("Show as", "Oars see it")
    tab.click(css("tbody tr:first-child td:last-child *", text: "Oars, session 1"))
    expect not tab.screen().contains("Something hidden happened")
  })
}

test "whichever link is followed from a screen that's turned toward the players, it stays so"
    with test_tabs {
  set_time_limit(2m)
  play(() => {
    people = two_seasons()
    people.ann.send(
      Server.entries.add(SessionId { party: oars, number: 1 }, secret(160, :iron_company, 20))
    )
    start = each("/", "/places", "/chronicle", "/account")
    tab = people.ann.open_tab("{start}?party={oars}")
    for label in Set.of(tab.texts(css("a"))) {
      tab.visit("{start}?party={oars}")
      tab.click(css("a:not(tr + tr a)", text: label))
      for hidden in ["Something hidden happened", "The long road", "1 Longnight", "in secret"] {
        expect not tab.screen().contains(hidden)
      }

      expect tab.count(css(".badge")) == 0  // Nothing is marked secret, or counted as waiting.
      tab.click("Board")
      expect board(tab) == autumn_for_players
    }
  })
}
