// README.md's example, press by press. If this has to change, so does that.
import test_tabs { css, open_tab }
import server/scenarios { checkpoint, wait }
import ./account { mailed_code, sign_in_by_form }
import ./main { play }
import ./page_helpers { sign, total }

test "a new customer accepts a re-roof, and sees what a revision adds" with scenarios, test_tabs {
  set_time_limit(2m)
  play(() => {
    (office, since) = (open_tab("/"), checkpoint())
    sign_in_by_form(office, "owner", "a-password")
    office.click("New proposal")
    office.type("Job", "New roof")
    office.click("New customer")
    office.type("Their name", "Ann")
    office.type("Their email", "ann@example.com")
    office.click("Start the draft")
    code = mailed_code("ann", since)
    office.click("Issue proposal")
    office.click("Issue it")

    home = open_tab("/reset#{code}", browser: "private window")
    home.type("Password", "anns-password")
    home.click("Set password")
    home.click("Sign in with it")
    sign_in_by_form(home, "ann", "anns-password")
    home.click("New roof")
    home.click("New gutters")
    expect total(home) == "$17,135.50"
    sign(home)

    wait(15s)
    office.click("Draft")
    office.click("Add work")
    office.type("Name", "Replace rotten boards")
    office.type("Quantity", "6.5")
    office.type("Unit", "sheets")
    office.type("Our cost each", "52")
    office.type("Price each", "94.99")
    office.click(css("label", text: "Roof replacement"))
    office.click("Add")
    office.click("Issue revision")
    office.click("Issue it")

    wait(15s)
    expect home.has_text(css(".changes"), "Replace rotten boards")
    expect home.texts(css(".ledger dd")) == ["$17,135.50", "+$617.44"]
    expect home.texts(css(".summary .total .number")) == ["$17,752.94"]
    expect home.is_visible("Your price stays $17,135.50 unless you accept this.")
  })
}
