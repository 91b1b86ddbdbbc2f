import test_tabs { css, open_tab }
import server/scenarios { anonymous, checkpoint, wait }
import ./helpers/accounts { invited, signed_in }
import ./helpers/screens { sign_in_by_form }
import ./main { play }
import ./people

test "signing in takes the right password, which its owner can change" with scenarios, test_tabs {
  play(() => {
    (_, tab) = (invited("ann"), open_tab("/"))
    sign_in_by_form(tab, "ann", "a-wrong-one")
    expect tab.is_visible("Those details don't match an account.")
    sign_in_by_form(tab, "ann", "a-password")
    tab.visit("/account")
    tab.type("Current password", "a-password")
    tab.type("New password", "another-password")
    tab.click("Change password")
    expect tab.is_visible("Your password has been changed.")
  })
}

test "a request to join is refused in the same words for any address, and mails nothing"
    with scenarios {
  play(() => {
    _ = invited("sara")
    since = checkpoint()

    // The last has a Cyrillic letter, and looks just like Sara's.
    for mailbox in ["omar", "sara", "s\u{430}ra"] {
      for code in [none, some("123456")] {
        joining = Server.account.join("sara", "{mailbox}@example.com", "a-password", code)
        expect anonymous().send(joining) fails e
          and e.kind is :forbidden
          and e.message == "You need an invitation to join."
      }
    }

    wait(1m)
    expect since.outgoing_calls("MAIL").is_empty()
    everyone = signed_in("admin").send(Server.people.list())
    expect everyone.map(it => copy it.email).sorted() == ["admin@example.com", "sara@example.com"]
  })
}

test "a visitor is only offered a sign-in, and is told to ask for an invitation"
    with scenarios, test_tabs {
  play(() => {
    tab = open_tab("/")
    expect tab.texts(css("main button, main a")) == ["Sign in", "Forgot your password?"]
    expect tab.is_visible("No account yet? Ask a curator for an invitation.")
  })
}

test "a visitor is shown how a range follows its leaves" with scenarios, test_tabs {
  play(() => {
    expect open_tab("/").texts(css(".range-summary *"))
      == ["3v–9r", "12 pages", "3v–5v, 7r–10r", "12 pages"]
  })
}
