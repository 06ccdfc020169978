// Scenes get their users from `joined` and `signed_in`, and from people.tests.
//
// `Server.FILE.NAME(…)` makes the call that the page would. A client's `send` sends it and returns
// the result, or fails as it would on the page. `post_call` returns the whole reply.
import test_tabs { BrowserTab, css, open_tab }
import server/scenarios {
  Checkpoint, TestClient, anonymous, as_user, becomes_true, checkpoint, last_as_reply, wait,
}
import ./main { play }
import ./people { invited }

// A researcher who has accepted an invitation.
pub fn joined(name: Str) -> TestClient { invited(name).0 }

// Returns the code in the newest mail to them, which starts with a link that ends in that.
pub fn mailed_code(name: Str, since: Checkpoint) -> Text {
  to_them: Text = "MAIL {name.lower_ascii()}@example.com"
  expect becomes_true(20s, () => not since.outgoing_calls(to_them).is_empty())
  line = copy last_as_reply(since.outgoing_calls(to_them)).body.lines()[0]
  Text(line.cut('#').1 else panic("that's a link"))
}

// The settings in `play` add a manager, who is `signed_in("manager")`.
pub fn signed_in(name: Str) -> TestClient {
  signing_in = Server.account.sign_in("{name}@example.com", "a-password")
  as_user(name).with_login(anonymous().post_call(signing_in))
}

pub fn sign_in_by_form(tab: BrowserTab, name: Str, password: Str) {
  tab.type("Email", "{name}@example.com")
  tab.type("Password", password)
  tab.click("Sign in")
}

test "signing in takes the right password, which its owner can change" with scenarios, test_tabs {
  play(() => {
    (_, tab) = (joined("ann"), open_tab("/account"))
    sign_in_by_form(tab, "ann", "a-wrong-one")
    expect tab.is_visible("Those details don't match an account.")
    sign_in_by_form(tab, "ann", "a-password")
    tab.visit("/account")
    tab.type("Current password", "a-password")
    tab.type("New password", "another-password")
    tab.click("Change password")
    expect tab.is_visible("Your password has been changed.")
  })
}

test "a call to join is refused, and mails nothing and adds nobody" with scenarios {
  play(() => {
    (manager, since) = (signed_in("manager"), checkpoint())
    fields = each(`"name":"bo"`, `"name":"bo","code":"123456"`, `"name":"bo 🌲"`)
    body = `{"email":"bo@example.com","password":"a-password",` + fields + "}"
    reply = anonymous().post("/_calls/account/join", body)
    expect reply.status() == 403 and reply.contains("You need an invitation to join.")
    wait(1m)
    expect since.outgoing_calls("MAIL bo@example.com").is_empty()
    expect anonymous().send(Server.account.sign_in("bo@example.com", "a-password")) fails _
    expect manager.send(Server.people.list()).size == 1
  })
}

test "the first manager gives their own name" with scenarios, test_tabs {
  play(() => {
    manager = signed_in("manager")
    tab = manager.open_tab("/account")
    tab.type("Your name", "Mara Okafor")
    tab.click("Save name")
    expect manager.send(Server.account.me()).name == "Mara Okafor"
  })
}

test "the account's page says why a name is refused" with scenarios, test_tabs {
  play(() => {
    tab = joined("ann").open_tab("/account")
    tab.type("Your name", "Lab manager\u{2800}")
    tab.click("Save name")
    expect tab.has_text(css("main"), odd_message) and tab.texts(css("h1")) == ["ann"]
  })
}

// Inviting someone again saves their name again.
test "a name that an earlier release allowed can be saved again, or changed to a plain one" {
  var db = State {}
  db.names.put("ann", "Ann 🌲")
  expect set_name(edit db, "ann", "Ann 🌳") fails e and e.message == odd_message
  name = each("Ann 🌲", "Ann")
  set_name(edit db, "ann", name)
  expect name_of(db, "ann") == name
}
