// Payments, through the page.
import test_tabs { css }
import server/scenarios { wait }
import ./estimate { impact }
import ./helpers { issued, upgraded }
import ./main { play }
import ./page_helpers { amounts, figures, record, sign, void }

with scenarios

test "a roofer records a payment, and both sides see it and the same three figures" with test_tabs {
  play(() => {
    job = upgraded()
    (office, tab) = (job.office_tab(), job.customer_tab())
    tab.resize(390, 800)
    expect figures(tab) == ["$0.00", "$19,955.50", "$0.00"]
    office.click("Mark as started: Impact-resistant shingles")
    expect figures(office) == ["$0.00", "$19,955.50", "$6,651.83"]
    office.click("Record a payment")
    expect office.value("Date") == "2027-03-01"
      and office.is_visible("The customer sees this note.")
    office.type("Amount", "5000")
    office.type("Note (optional)", "Check 1041")
    office.click("Record it")

    job.issue_the_rot()
    wait(15s)
    for side in [office, tab] {
      expect figures(side) == ["$5,000.00", "$14,955.50", "$1,651.83"]
      expect amounts(side) == ["$5,000.00"] and side.is_visible("Check 1041")
      expect side.has_text(css(".payments tbody"), "Mar 1, 2027")
      expect side.texts(css(".milestone > span"))[3] == "rae recorded a payment of $5,000.00"
    }

    expect tab.count(css(".payments button")) == 0 and not tab.overflows_horizontally(css("main"))
  })
}

test "a waiting revision shows the balance that accepting would leave" with test_tabs {
  play(() => {
    job = upgraded()
    job.mark(impact)
    job.pay(5000)
    job.issue_the_rot()
    tab = job.customer_tab()
    expect tab.is_visible("With $5,000.00 paid, accepting would leave a balance of $15,572.94.")
    tab.click("New gutters")
    expect tab.texts(css(".new-balance strong")) == ["$13,691.44"]
    expect figures(tab) == ["$5,000.00", "$14,955.50", "$1,651.83"]
    sign(tab)
    expect figures(tab) == ["$5,000.00", "$13,691.44", "$1,230.48"]
  })
}

test "a revision for less than what's been paid says that it would leave a credit" with test_tabs {
  play(() => {
    job = upgraded()
    job.pay(19955.50)
    job.issue_the_rot()
    tab = job.customer_tab()
    tab.click("New gutters")
    tab.click("Review and accept")
    expect tab.texts(css("dialog .new-balance"))
      == ["With $19,955.50 paid, accepting would leave a credit of $1,264.06."]
  })
}

test "a proposal that hasn't been accepted has no payments on either screen" with test_tabs {
  play(() => {
    job = issued()
    for tab in [job.office_tab(), job.customer_tab()] { expect tab.count(css(".payments")) == 0 }
  })
}

test "a lost reply records once, and refunds and voidings are refused with the reason"
    with test_tabs {
  play(() => {
    job = upgraded()
    office = job.office_tab()
    office.set_network(:lost_reply(1), only: "/_calls/payments/record")
    record(office, "payment", "5,000.00")
    wait(45s)
    record(office, "refund", "5000.01")
    expect office.is_visible("A refund can't be more than what's been paid.")
    office.type("Amount", "2000")
    office.click("Record it")
    expect figures(office) == ["$3,000.00", "$16,955.50", "$0.00"]

    void(office, 1, "Check bounced")
    expect office.has_text(css("dialog"), "Void a refund first.")
    office.click("Cancel")
    void(office, 2, " ")
    expect office.has_text(css("dialog"), "Give a reason")
    office.type("Reason", "Never sent")
    office.click("Void it")
    void(office, 1, "Check bounced")
    for side in [office, job.customer_tab()] {
      expect figures(side) == ["$0.00", "$19,955.50", "$0.00"]
      expect amounts(side) == ["$5,000.00", "−$2,000.00"]
      expect side.texts(css(".payments .badge")) == ["Void", "Void"]
      expect side.texts(css(".payments tbody small"))
        == ["Voided: Check bounced", "Voided: Never sent"]
      expect side.count(css(".payments tbody button")) == 0
    }
  })
}

test "the form refuses an amount that's out of range, or finer than a cent" with test_tabs {
  play(() => {
    job = upgraded()
    office = job.office_tab()
    for amount in ["0.00", "0.001", "0.011", "1000000.01"] {
      record(office, "payment", amount)
      expect office.count(css(".field-error")) == 1
      office.click("Cancel")
    }

    expect job.shown().payments.is_empty()
  })
}

test "a date is only a label, so entries count and are listed as they're recorded" with test_tabs {
  play(() => {
    job = upgraded()
    job.mark(impact)
    office = job.office_tab()
    for (amount, date) in [("100", "9999-12-31"), ("20", "1999-01-02")] {
      office.click("Record a payment")
      office.type("Amount", amount)
      office.type("Date", date)
      office.click("Record it")
    }

    expect figures(office) == ["$120.00", "$19,835.50", "$6,531.83"]
    expect office.texts(css(".payments tbody td:nth-child(2)")) == ["Dec 31, 9999", "Jan 2, 1999"]
  })
}

test "a payment above the balance asks first, and one that equals it doesn't" with test_tabs {
  play(() => {
    job = upgraded()
    office = job.office_tab()
    record(office, "payment", "19955.51")
    expect office.is_visible("A payment of $19,955.51 would leave a credit of $0.01.")
    office.press("escape")
    expect job.shown().payments.is_empty() and office.value("Amount") == "19955.51"
    office.type("Amount", "19955.50")
    office.click("Record it")
    expect figures(office) == ["$19,955.50", "$0.00", "$0.00"]
    record(office, "payment", "44.50")
    office.click("Record it anyway")
    expect figures(office) == ["$20,000.00", "$44.50 credit", "$0.00"]
  })
}

test "a payment that's above the balance by the time it arrives isn't recorded unasked"
    with test_tabs {
  play(() => {
    job = upgraded()
    office = job.office_tab()
    office.set_network(:late_request(5s), only: "/_calls/payments/record")
    record(office, "payment", "15000")
    job.pay(15_000)
    wait(30s)
    expect office.has_text(css("dialog"), "That's now more than the balance.")
    office.click("Record it")
    expect office.is_visible("A payment of $15,000.00 would leave a credit of $10,044.50.")
    expect job.shown().payments.size == 1
  })
}

test "a long list of entries can be read to its end" with test_tabs {
  play(() => {
    job = upgraded()
    for number in 1..=60 { job.pay(10, note: "Week {number}") }
    tab = job.customer_tab()
    tab.hover(css("article h2"))
    expect tab.has_text(css(".payments"), "Week 60") and figures(tab)[0] == "$600.00"
  })
}
