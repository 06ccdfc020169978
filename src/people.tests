import calls { Edit }
import tasks
import test_tabs
import server/scenarios { TestClient, anonymous, checkpoint, kill, start, wait }
import ./account { mailed_code, signed_in }
import ./lab { even_lab }
import ./main { play }
import ./people
import ./reset
import ./roles { Role }

// Returns someone whom the manager has invited, and their account's id.
pub fn invited(name: Str, role: Role = :researcher) -> (TestClient, Text) {
  (manager, since) = (signed_in("manager"), checkpoint())
  manager.send(Server.people.invite(name, "{name}@example.com", role))
  anonymous().send(Server.reset.set_password(mailed_code(name, since), "a-password"))
  (signed_in(name), id_of(manager, name))
}

fn id_of(staff: TestClient, name: Str) -> Text {
  everyone = staff.send(Server.people.list())
  copy (everyone.first_where(it => it.email == "{name}@example.com") else panic("not listed")).id
}

test "a manager invites another, makes them field staff, and disables them"
    with scenarios, test_tabs {
  play(() => {
    (office, since) = (signed_in("manager").open_tab("/people"), checkpoint())
    office.type("Their name", "ann")
    office.type("Their email", "ann@example.com")
    office.type("Their role", "Lab manager")
    office.click("Invite")
    anonymous().send(Server.reset.set_password(mailed_code("ann", since), "a-password"))

    ann = signed_in("ann")
    expect ann.send(Server.people.list()).size == 2
    office.click("Manage ann@example.com")
    office.click("Field staff")
    expect ann.send(Server.account.me()).role is :field_staff
    expect ann.send(Server.people.list()) fails e and e.kind is :forbidden
    office.click("Manage ann@example.com")
    office.click("Disable")
    expect ann.send(Server.people.list()) fails e and e.kind is :signed_out
  })
}

test "only a manager can invite someone, give a role or disable an account" with scenarios {
  play(() => {
    ((ann, ann_id), (_, bo_id)) = (invited("ann", each(:researcher, :field_staff)), invited("bo"))
    inviting = Server.people.invite("cy", "cy@example.com", :researcher)
    expect ann.send(inviting) fails e and e.kind is :forbidden
    expect ann.send(Server.people.set_role(ann_id, :manager)) fails e and e.kind is :forbidden
    expect ann.send(Server.people.set_disabled(bo_id, true)) fails e and e.kind is :forbidden
  })
}

test "a manager can disable another, even the first, but not themselves" with scenarios {
  play(() => {
    ((ann, ann_id), first) = (invited("ann", :manager), signed_in("manager"))
    ann.send(Server.people.set_disabled(id_of(ann, "manager"), true))
    expect first.send(Server.people.list()) fails e and e.kind is :signed_out
    expect ann.send(Server.people.set_disabled(ann_id, true)) fails e and e.kind is :forbidden
  })
}

const name_is_taken = "Someone in the lab already has that name. Add an initial to tell them apart."

// The records only show a name, so whoever had another's could sign for them.
test "nobody takes another's name, or is invited under it" with scenarios {
  play(() => {
    (manager, (rosa, _)) = (signed_in("manager"), invited("rosa"))
    name = each(
      "Lab manager",
      "lab  MANAGER",
      "LAB  Manager ",
      "Lab\u{a0}manager",
      "Lab manager\u{200b}",
    )
    expect rosa.send(Server.account.rename(Edit.of("rosa", name))) fails e
      and e.message == name_is_taken
    expect manager.send(Server.people.invite(name, "bo@example.com", :researcher)) fails e
      and e.message == name_is_taken
    _ = rosa.send(Server.account.rename(Edit.of("rosa", "Rosa")))
    expect manager.send(Server.people.list()).map(it => copy it.name) == ["Lab manager", "Rosa"]
  })
}

const name_is_odd = "A name can only have letters, their accents, digits, spaces and punctuation."

test "a name that's drawn like another by a hidden character is refused, and nothing changes"
    with scenarios {
  play(() => {
    (manager, (rosa, _)) = (signed_in("manager"), invited("rosa"))
    (before, since) = (manager.send(Server.people.list()), checkpoint())
    name = each("\u{202e}reganam baL\u{202c}", "Lab manager\u{2800}")
    expect rosa.send(Server.account.rename(Edit.of("rosa", name))) fails e
      and e.message.starts_with(name_is_odd)
    expect manager.send(Server.people.invite(name, "bo@example.com", :researcher)) fails e
      and e.message.starts_with(name_is_odd)
    wait(1m)
    expect manager.send(Server.people.list()) == before
    expect since.outgoing_calls("MAIL bo@example.com").is_empty()
  })
}

test "a disabled member's present name is on her requests and stays taken, but her old one is free"
    with scenarios, test_tabs {
  play(() => {
    lab = even_lab()
    id = lab.request(400)
    _ = lab.rosa.send(Server.account.rename(Edit.of("rosa", "Rosa Diaz")))
    lab.manager.send(Server.people.set_disabled(id_of(lab.manager, "rosa"), true))
    expect lab.finn.send(Server.account.rename(Edit.of("finn", "Rosa Diaz"))) fails e
      and e.message == name_is_taken
    expect lab.finn.send(Server.account.rename(Edit.of("finn", "Fi\u{200c}nn Berg"))) fails e
      and e.message.ends_with("it has a hidden character.")
    expect lab.finn.send(Server.account.rename(Edit.of("finn", "rosa"))) == "rosa"
    expect lab.finn.open_tab("/mixtures/{id}").is_visible("Requested by Rosa Diaz on Mar 1, 2027")
  })
}

test "a name can be in any alphabet, with accents, digits and punctuation" with scenarios {
  play(() => {
    (manager, (rosa, _)) = (signed_in("manager"), invited("rosa"))
    name = each("Zoë O'Brien-Núñez", "J. Smith (2)", "李明", "अनिल")
    expect rosa.send(Server.account.rename(Edit.of("rosa", name))) == name
    _ = rosa.send(Server.account.rename(Edit.of(name, "rosa")))
    manager.send(Server.people.invite(name, "bo@example.com", :researcher))
    expect manager.send(Server.people.list()).any(it => it.name == name)
  })
}

test "of two people who take one name at once, one gets it" with scenarios {
  play(() => {
    racers = ["ann", "bo"].map(name => {
      invited(name).0.new_call(Server.account.rename(Edit.of(name, "Sam")))
    })

    statuses = simulate(only: [], () => tasks.map(racers, call => call.send().status()))
    expect statuses.sorted() == [200, 400]
  })
}

test "an invitation keeps its name when it's sent again, and frees it when it's withdrawn"
    with scenarios {
  play(() => {
    manager = signed_in("manager")
    for _ in 0..2 {
      manager.send(Server.people.invite("Bo", "bo@example.com", :researcher))
    }

    manager.send(Server.people.withdraw(id_of(manager, "bo")))
    expect manager.send(Server.people.invite("Bo", "bob@example.com", :researcher)) succeeds
  })
}

test "each manager whom the settings add gets a name of their own" with scenarios {
  play(() => {
    for name in ["second", "third"] {
      kill()
      start(["ADMIN_EMAIL={name}@example.com"])
    }

    expect signed_in("third").send(Server.people.list()).map(it => copy it.name)
      == ["Lab manager", "Lab manager 2", "Lab manager 3"]
  })
}
