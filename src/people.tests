import random
import test_tabs { css, open_tab }
import server/scenarios { TestClient, anonymous, checkpoint, wait }
import ./account { mailed_code, signed_in }
import ./campaign { cast, oars }
import ./main { play }
import ./parties
import ./people
import ./seats
import ./reset
import ./story
import ../share/roles { Role }

// Returns someone whom the admin has invited, and their account's id.
pub fn invited(name: Str, role: Role = :player) -> (TestClient, Text) {
  (admin, since) = (signed_in("admin"), checkpoint())
  admin.send(Server.people.invite(name, "{name.lower_ascii()}@example.com", role))
  anonymous().send(Server.reset.set_password(mailed_code(name, since), "a-password"))
  (signed_in(name), id_of(admin, name))
}

pub fn id_of(staff: TestClient, name: Str) -> Text {
  everyone = staff.send(Server.people.list())
  copy (everyone.first_where(it => it.email == "{name.lower_ascii()}@example.com")
    else panic("not listed")).id
}

test "the organizer invites a game master, demotes them, and disables them"
    with scenarios, test_tabs {
  play(() => {
    (office, since) = (signed_in("admin").open_tab("/parties"), checkpoint())
    office.click("People")
    office.type("Their name", "ann")
    office.type("Their email", "ann@example.com")
    office.type("Their role", "Game master")
    office.click("Invite")
    anonymous().send(Server.reset.set_password(mailed_code("ann", since), "a-password"))

    ann = signed_in("ann")
    expect ann.send(Server.people.list()).size == 2
    office.click("Change ann@example.com")
    office.click("Make a player")
    office.click("Change role")
    expect ann.send(Server.people.list()) fails e and e.kind is :forbidden
    office.click("Change ann@example.com")
    office.click("Disable")
    expect ann.send(Server.people.list()) fails e and e.kind is :signed_out
  })
}

test "a game master can't give a role, or change their equals or an organizer" with scenarios {
  play(() => {
    ((ann, _), _) = (invited("ann", :game_master), invited("bo", :game_master))
    inviting = Server.people.invite("cy", "cy@example.com", :game_master)
    expect ann.send(inviting) fails e and e.kind is :forbidden
    for person in ann.send(Server.people.list()) {
      expect ann.send(Server.people.set_disabled(person.id, true)) fails e and e.kind is :forbidden
    }
  })
}

test "an organizer can disable another, even the first, but not themselves" with scenarios {
  play(() => {
    ((ann, ann_id), first) = (invited("ann", :organizer), signed_in("admin"))
    ann.send(Server.people.set_disabled(id_of(ann, "admin"), true))
    expect first.send(Server.people.list()) fails e and e.kind is :signed_out
    expect ann.send(Server.people.set_disabled(ann_id, true)) fails e and e.kind is :forbidden
  })
}

test "an invitation isn't withdrawn while its party would be left with nobody to run it"
    with scenarios {
  play(() => {
    organizer = signed_in("admin")
    organizer.send(Server.people.invite("Ann", "ann@example.com", :game_master))
    organizer.send(Server.people.invite("Pia", "pia@example.com", :player))
    (ann_id, pia_id) = (id_of(organizer, "ann"), id_of(organizer, "pia"))
    organizer.send(Server.parties.add(parties.Details { name: "Oars", game_master_id: ann_id }))
    organizer.send(Server.seats.add(1, pia_id))
    expect organizer.send(Server.people.withdraw(ann_id)) fails e
      and e.message == "They run Oars. Give that party to someone else first."
    organizer.send(Server.people.withdraw(pia_id))
    expect organizer.send(Server.seats.players()).is_empty()
  })
}

test "no game master undoes the organizer's disabling, or disables anyone" with scenarios {
  play(() => {
    people = cast()
    organizer = copy people.organizer
    organizer.send(Server.people.invite("Rae", "rae@example.com", :player))
    (pia_id, rae_id) = (id_of(organizer, "pia"), id_of(organizer, "rae"))
    for id in [copy pia_id, copy rae_id] { organizer.send(Server.people.set_disabled(id, true)) }

    before = organizer.send(Server.people.list())
    for who in [copy people.ann, copy people.bo] {
      for call in [
        Server.people.set_disabled(pia_id, false),
        Server.people.set_disabled(rae_id, false),
        Server.people.withdraw(rae_id),
        Server.people.set_disabled(id_of(organizer, "quin"), true),
      ] {
        expect who.send(call) fails e and e.kind is :forbidden
      }
    }

    expect organizer.send(Server.people.list()) == before
    organizer.send(Server.people.set_disabled(pia_id, false))
    expect signed_in("pia").send(Server.story.so_far(none)).party == "Oars"
  })
}

test "a game master is only offered to withdraw the invitation of a player who isn't disabled"
    with scenarios, test_tabs {
  play(() => {
    people = cast()
    organizer = copy people.organizer
    for (name, role) in [("rae", Role.player), ("sam", Role.player), ("tam", Role.game_master)] {
      organizer.send(Server.people.invite(name, "{name}@example.com", role))
    }

    for name in ["pia", "sam"] {
      organizer.send(Server.people.set_disabled(id_of(organizer, name), true))
    }

    tab = people.ann.open_tab("/people")
    expect tab.count(css(".list button[aria-haspopup]")) == 1
    tab.click("Change rae@example.com")
    expect tab.texts(css("[role=menuitem]")) == ["Withdraw the invitation"]
    tab.click("Withdraw the invitation")
    expect not tab.screen().contains("rae@example.com")

    office = organizer.open_tab("/people")
    office.click("Change sam@example.com")
    expect office.texts(css("[role=menuitem]"))
      == ["Make a game master", "Make an organizer", "Enable", "Withdraw the invitation"]
    office.click("Withdraw the invitation")
    expect not office.screen().contains("sam@example.com")
  })
}

// All that can be done about someone's account. The last two are their own doing.
type Move = disable | enable | withdraw | invite | promote | unseat | join | reset_password

fn try_move(who: TestClient, move: Move, name: Str, id: Str) {
  (email, since) = ("{name}@example.com", checkpoint())
  _ = match move {
    :disable => who.post_call(Server.people.set_disabled(id, true))
    :enable => who.post_call(Server.people.set_disabled(id, false))
    :withdraw => who.post_call(Server.people.withdraw(id))
    :invite => who.post_call(Server.people.invite(name, email, :player))
    :promote => who.post_call(Server.people.set_role(id, :game_master))
    :unseat => who.post_call(Server.seats.remove(oars, id))
    :join => anonymous().post_call(Server.account.join(name, email, "a-password", none))
    :reset_password => anonymous().post_call(Server.reset.send_link(email))
  }

  // They use any code that they're mailed.
  wait(20s)
  if since.outgoing_calls("MAIL {email}").is_empty() { return }
  code = mailed_code(name, since)
  _ = anonymous().post_call(Server.reset.set_password(code, "a-password"))
  _ = anonymous().post_call(Server.account.join(name, email, "a-password", code))
}

// Pia has a seat, and Rae hasn't accepted her invitation.
test "whatever game masters and players do, just those whom the organizer disabled are disabled" (
  seed: u8,
) with scenarios {
  set_time_limit(5m)
  play(() => {
    people = cast()
    organizer = copy people.organizer
    organizer.send(Server.people.invite("rae", "rae@example.com", :player))
    var dice = random.new(Int(seed))
    name = each("pia", "rae")
    id = id_of(organizer, name)
    for is_disabled in [true, false, true] {
      if not organizer.send(Server.people.list()).any(it => it.id == id) { break }
      organizer.send(Server.people.set_disabled(id, is_disabled))
      var moves = Move.all.map(move => move)
      dice.shuffle(edit moves)
      for move in moves {
        try_move([people.ann, people.bo][dice.below(2)], move, name, id)
        disabled = organizer.send(Server.people.list()).filter(it => it.is_disabled)
        expect disabled.map(it => it.id) == if is_disabled { [id] } else { [] }
        signing_in = Server.account.sign_in("{name}@example.com", "a-password")
        expect not is_disabled or anonymous().send(signing_in) fails _
      }
    }
  })
}
