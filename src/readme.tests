// README.md's example, step by step. If a step has to change here, change it there too.
import test_tabs { css, open_tab }
import server/scenarios { checkpoint }
import ./helpers/accounts { mailed_code }
import ./helpers/screens { insert_stray, save, shown_page, sign_in_by_form }
import ./main { play }

test "a newcomer's first grant follows its leaves past a stray" with scenarios, test_tabs {
  set_time_limit(2m)
  play(() => {
    (tab, since) = (open_tab("/"), checkpoint())
    sign_in_by_form(tab, "admin", "a-password")

    tab.click("New volume")
    tab.type(css("[name=title]"), "Optics")
    tab.type(css("[name=shelfmark]"), "MS 1")
    tab.type("Number of leaves", "10")
    tab.click("Add the volume")

    tab.click("Leaf 6")
    tab.type("Front (6r)", "On light")
    tab.click("Save")

    tab.click("People")
    tab.click("Invite someone")
    tab.type("Their name", "Sara")
    tab.type("Their email", "sara@example.com")
    tab.click("Invite")

    tab.click("Volumes")
    tab.click("Optics")
    tab.click("Access")
    tab.type("Scholar", "sara@example.com")
    tab.press("enter")
    tab.click("Page 3v")
    tab.click("Page 9r")
    tab.click("Grant")
    expect tab.texts(css(".reader .ranges")) == ["3v–9r"]

    tab.click("Rearrange")
    insert_stray(tab, "5")
    expect tab.texts(css(".effects .yours")) == ["3v–5v, 7r–10r"]
    save(tab)

    saras = open_tab("/reset#{mailed_code("sara", since)}", browser: "private")
    saras.type("Password", "saras-password")
    saras.click("Set password")
    saras.click("Sign in with it")
    sign_in_by_form(saras, "sara", "saras-password")
    expect saras.texts(css(".range-summary *")) == ["3v–5v, 7r–10r", "12 pages"]
    saras.click(css(".shelf a"))
    saras.click("Page 7r")
    expect shown_page(saras) == ["7r the front of leaf 7", "On light"]
    expect saras.texts(css(".concordance tr", showing: "On light")) == ["6 7 On light 7r, 7v"]
  })
}
