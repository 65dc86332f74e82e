// A customer chooses options and answers a proposal, through the page.
import test_tabs { css }
import server/scenarios { wait }
import ./estimate { scaffolding }
import ./helpers { drafted, issued }
import ./main { play }
import ./page_helpers { sign, total }

with scenarios

test "a customer ticks options, pays for the scaffolding once, and accepts" with test_tabs {
  play(() => {
    tab = issued().customer.open_tab("/")
    tab.click("New roof")
    expect total(tab) == "$15,254.00" and tab.count(css(".bill .sharing")) == 0
    expect tab.texts(css(".option .price"))
      == ["$6,974.00", "+$8,280.00", "+$11,100.00", "+$1,881.50", "+$1,140.00"]

    for option in ["New gutters", "Chimney repair", "Impact-resistant shingles"] {
      tab.click(option)
    }

    expect total(tab) == "$21,095.50" and not tab.is_checked("Architectural shingles")
    expect tab.texts(css(".bill .sharing"))
      == ["Shared by 3 options, charged once", "Shared by 2 options, charged once"]
    expect tab.texts(css(".option .sharing")).map(it => Text(it.cut(' ').0))
      == ["$2,450.00", "$1,800.00"]
    expect tab.is_visible("Doing these together saves you $4,250.00.")

    tab.click("Chimney repair")
    amounts: List<Text> = [
      "$1,800.00", "$650.00", "$2,640.00", "$1,884.00", "$11,100.00", "$1,881.50",
    ]
    expect tab.texts(css(".bill .number")) == amounts and tab.is_visible("142 ft × $13.25")
    sign(tab)
    expect total(tab) == "$19,955.50" and tab.texts(css(".bill .number")) == amounts
    expect tab.texts(css(".signature")) == ["Ann Lee"]
    tab.visit("/")
    expect total(tab) == "$19,955.50" and tab.is_visible("Accepted")
  })
}

test "on a phone, the total follows the customer down the page" with test_tabs {
  play(() => {
    tab = issued().customer_tab()
    tab.resize(390, 800)
    expect tab.texts(css(".running-total .number")) == ["$15,254.00"]
    tab.click("Chimney repair")
    expect tab.texts(css(".running-total .number")) == ["$16,394.00"]
    expect not tab.overflows_horizontally(css("main"))
  })
}

test "a customer declines, and then thinks again" with test_tabs {
  play(() => {
    job = issued()
    tab = job.customer_tab()
    tab.click("Decline")
    tab.click("Yes, decline")
    expect job.summary().status is :declined and tab.has_text(css(".alert"), "was declined")
    sign(tab)
    expect job.summary().status is :accepted
  })
}

test "a signature that arrives after a new version is refused, and they're told" with test_tabs {
  play(() => {
    job = issued()
    tab = job.customer_tab()
    job.change_work(scaffolding, it => it.unit_price = 2000)
    tab.set_network(:late_request(5s))
    sign(tab)
    job.issue()
    wait(30s)
    expect job.shown().agreements.is_empty() and total(tab) == "$15,454.00"
    expect tab.has_text(css("body"), "A newer version has replaced this one.")
  })
}

test "a new version closes the signing dialog, and doesn't change the price in it" with test_tabs {
  play(() => {
    job = issued()
    tab = job.customer_tab()
    tab.click("Review and accept")
    expect tab.is_visible("Accept version 1 for $15,254.00")
    expect tab.texts(css("dialog li")) == ["Roof replacement", "Architectural shingles"]
    job.change_work(scaffolding, it => it.unit_price = 2000)
    job.issue()
    wait(15s)
    expect not tab.is_visible("Accept and sign")
      and tab.has_text(css(".alert"), "Version 2 replaces")
  })
}

test "a signature counts once, whatever the network does" with test_tabs {
  play(() => {
    job = issued()
    tab = job.customer_tab()
    tab.set_network(
      each(:lost_request(1), :lost_reply(1), :repeat(5s)),
      only: "/_calls/proposals/accept",
    )
    sign(tab)
    wait(45s)
    expect job.shown().agreements.size == 1 and tab.is_visible("The work that's agreed")
  })
}

test "an expired proposal says so, and has no button to accept it" with test_tabs {
  play(() => {
    job = drafted()
    job.issue(days: 1)
    wait(25h)
    tab = job.customer_tab()
    expect tab.has_text(css(".alert"), "Version 1 expired on Mar 2, 2027")
    expect not tab.is_visible("Review and accept")
  })
}
