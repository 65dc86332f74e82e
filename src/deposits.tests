// The deposit, from a draft to what's signed.
import test_tabs { BrowserTab, css }
import server/scenarios
import ./book { Source }
import ./helpers { drafted, upgraded }
import ./main { play }
import ./page_helpers { sign, total }

with scenarios

const when_due = "is due when work starts, and the rest when it's finished."

test "a new proposal has a deposit of a third, which its terms don't repeat" {
  play(() => {
    job = drafted()
    wording = job.another("Porch", source: each(Source.reroof, :blank)).sheet().wording
    expect wording.deposit is :third and wording.terms.starts_with("Prices include tax.\n")
    expect not wording.terms.contains("third")
  })
}

test "a version keeps its deposit, and so do a copy and a draft that goes back to it" {
  play(() => {
    job = upgraded()
    job.set_deposit(:half)
    expect job.summary().has_changes and job.shown().latest.offer.deposit is :third
    expect job.another("Garage", source: :copy_of(job.id)).sheet().wording.deposit is :half
    job.reset_draft(1)
    expect job.sheet().wording.deposit is :third
  })
}

test "a roofer sets the deposit, and the customer sees it before signing and after" with test_tabs {
  play(() => {
    job = drafted()
    office = job.office_tab()
    expect office.texts(css(".deposit")) == ["Deposit: A third"]
    office.click("Edit title and terms")
    office.type("Deposit", "tenth")
    office.click("Save")
    expect office.texts(css(".deposit")) == ["Deposit: A tenth"]
    job.issue()

    tab = job.customer_tab()
    expect tab.texts(css(".deposit")) == ["Deposit: $1,525.40. A tenth {when_due}"]
    tab.click("New gutters")
    tab.click("Review and accept")
    expect tab.texts(css("dialog .deposit")) == ["Deposit: $1,713.55. A tenth {when_due}"]
    tab.click("Cancel")
    sign(tab)
    expect tab.texts(css("article .deposit")) == ["Deposit: $1,713.55. A tenth {when_due}"]
  })
}

fn mentions_a_deposit(tab: BrowserTab, selector: Str) -> Bool {
  [text] = tab.texts(css(selector)) else panic("there's just one")
  text.lower_ascii().contains("deposit")
}

test "a version with no deposit says nothing about one" with test_tabs {
  play(() => {
    job = drafted()
    job.set_deposit(:nothing)
    job.issue()
    tab = job.customer_tab()
    expect total(tab) == "$15,254.00" and not mentions_a_deposit(tab, "main")
  })
}

test "a revision that changes only the deposit shows that, and a difference of $0.00"
    with test_tabs {
  play(() => {
    job = upgraded()
    job.set_deposit(:quarter)
    office = job.office_tab()
    office.click("Issue revision")
    expect office.texts(css("dialog .deposit-change p")) == ["A third → A quarter"]
    office.click("Issue it")

    tab = job.customer_tab()
    expect tab.texts(css(".deposit-change p")) == ["A third → A quarter"]
    expect tab.texts(css(".ledger dd")) == ["$19,955.50", "$0.00"]
    expect tab.texts(css(".summary .deposit")) == ["Deposit: $4,988.88. A quarter {when_due}"]
    sign(tab)
    tab.click("Version 2 took the price from $19,955.50 to $19,955.50 on Mar 1, 2027")
    expect tab.texts(css(".deposit-change p")) == ["A third → A quarter"]
  })
}

test "a revision that drops the deposit lists that, and says nothing of one beside a price"
    with test_tabs {
  play(() => {
    job = upgraded()
    job.set_deposit(:nothing)
    job.issue()

    tab = job.customer_tab()
    expect tab.texts(css(".deposit-change p")) == ["A third → No deposit"]
    expect tab.has_text(css(".summary"), "New price") and not mentions_a_deposit(tab, ".summary")
    tab.click("Review and accept")
    expect not mentions_a_deposit(tab, "dialog")
    tab.type("Type your name to sign", "Ann Lee")
    tab.click("Accept and sign")
    expect job.shown().agreements.size == 2
    expect total(tab) == "$19,955.50" and not mentions_a_deposit(tab, "article")
  })
}
