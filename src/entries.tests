import test_tabs { BrowserTab, css, wait }
import server/scenarios { TestClient }
import ../share/standings { score }
import ./campaign { cast, oars, played, session_on }
import ./main { play }
import ./sessions { ListedSession }

with scenarios

pub fn fill_in(tab: BrowserTab, note: Str, faction: Str, points: Str) {
  tab.type("What happened", note)
  tab.type("Faction", faction)
  tab.type("Gain or loss", points)
}

test "a game master scores an entry, amends it, strikes it and enters it again" with test_tabs {
  play(() => {
    ann = cast().ann
    _ = played(ann, oars, "The siege", 160, 164)
    tab = ann.open_tab("/sessions/1/1")
    fill_in(tab, "A ship burns", "Tide Guild", "0")
    tab.click("Add entry")
    expect tab.is_visible("Enter a gain from 1 to 99, or a loss from -1 to -99.")
    tab.type("Gain or loss", "-3")
    tab.click("Secret from players")
    tab.click("Add entry")
    rows = css(".entries .score")
    expect tab.texts(rows) == ["−3 A ship burns Tide Guild Greywater Harbor 15 Embers 412 Secret"]
    expect tab.value("What happened") == "" and not tab.is_checked("Secret from players")

    tab.click("Amend: A ship burns")
    tab.type("Day", "12 Embers")
    tab.type("Place", "No one place")
    tab.click("Secret from players")
    tab.click("Save")
    expect tab.texts(rows) == ["−3 A ship burns Tide Guild 12 Embers 412"]

    tab.click("Strike: A ship burns")
    tab.click("Strike")
    expect tab.texts(rows) == ["−3 A ship burns Tide Guild 12 Embers 412 Struck"]
    tab.click("Enter again: A ship burns")
    tab.click("Save")
    expect tab.texts(rows) == ["−3 A ship burns Tide Guild 12 Embers 412"]
  })
}

test "an entry is added once, whatever the network does" with test_tabs {
  play(() => {
    ann = cast().ann
    session = played(ann, oars, "The siege", 160, 164)
    tab = ann.open_tab("/sessions/1/1")
    fill_in(tab, "A ship burns", "Tide Guild", "-3")
    tab.set_network(each(:lost_request(1), :lost_reply(1), :repeat(5s)))
    tab.click("Add entry")
    wait(45s)
    expect ann.send(Server.entries.of_session(session)).size == 1
  })
}

test "nobody but a party's game master scores, amends or strikes in its sessions" with test_tabs {
  play(() => {
    people = cast()
    (session, gain) = (played(people.ann, oars, "The siege", 160, 164), score(160, :tide_guild, 3))
    people.ann.send(Server.entries.add(session, gain))
    saved = copy people.bo.send(Server.entries.of_session(session))[0]
    others: List<(TestClient, List<Text>)> = [
      (people.bo, []),
      (people.organizer, ["Close session"]),
      (people.pia, []),
    ]
    for (who, buttons) in others {
      expect who.send(Server.entries.add(session, gain)) fails e and e.kind is :forbidden
      amendment = Edit.of(gain, score(160, :tide_guild, 9))
      expect who.send(Server.entries.amend(saved.id, amendment)) fails e and e.kind is :forbidden
      expect who.send(Server.entries.enter_again(saved.id, amendment)) fails e
        and e.kind is :forbidden
      expect who.send(Server.entries.strike(Seen.of(saved))) fails e and e.kind is :forbidden
      expect who.open_tab("/sessions/1/1").texts(css("main button")) == buttons
    }

    expect people.pia.send(Server.entries.of_session(session)) fails e and e.kind is :forbidden
    expect people.ann.send(Server.entries.of_session(session)) == [saved]
  })
}

test "an entry stays within its session's days, and keeps its session from being deleted" {
  play(() => {
    ann = cast().ann
    (id, siege) = (played(ann, oars, "The siege", 160, 164), session_on("The siege", 160, 164))
    expect ann.send(Server.entries.add(id, score(each(159, 165), :tide_guild, 3))) fails e
      and e.message == "Choose one of this session's days, 11–15 Embers 412."

    ann.send(Server.entries.add(id, score(164, :tide_guild, 3)))
    expect ann.send(
      Server.sessions.amend(id, Edit.of(siege, session_on("The siege", 160, 163)))
    ) fails e
      and e.message == "This session has an entry on 15 Embers 412. Move or strike that first."
    expect ann.send(Server.sessions.remove(Seen.of(ListedSession { id, session: siege }))) fails e
      and e.message == "This session has entries, so it stays in the record."
  })
}

test "a screen that's out of date can't amend or strike an entry" {
  play(() => {
    ann = cast().ann
    session = played(ann, oars, "The siege", 160, 164)
    ann.send(Server.entries.add(session, score(160, :tide_guild, 3)))
    stale = copy ann.send(Server.entries.of_session(session))[0]
    _ = ann.send(Server.entries.amend(stale.id, Edit.of(stale.score, score(160, :tide_guild, 4))))
    expect ann.send(
      Server.entries.amend(stale.id, Edit.of(stale.score, score(160, :tide_guild, 5)))
    ) fails e and e.code == "changed_elsewhere"
    expect ann.send(Server.entries.strike(Seen.of(stale))) fails e and e.code == "changed_elsewhere"
    expect ann.send(Server.entries.enter_again(stale.id, Edit.of(stale.score, stale.score))) fails e
      and e.message == "This entry already counts."
  })
}

test "an amendment that was begun before a strike doesn't undo it" with test_tabs {
  play(() => {
    ann = cast().ann
    session = played(ann, oars, "The siege", 160, 164)
    ann.send(Server.entries.add(session, score(160, :tide_guild, 3)))
    tab = ann.open_tab("/sessions/1/1")
    tab.click("Amend: Something happened")
    tab.type("What happened", "Something else happened")
    ann.send(Server.entries.strike(Seen.of(ann.send(Server.entries.of_session(session))[0])))
    wait(5s)
    tab.click("Save")
    expect ann.send(Server.entries.of_session(session))[0].status == :struck
    expect tab.is_visible("This entry no longer counts. To bring it back, use “Enter again”.")
  })
}
