// Right-to-left letters, and invisible characters such as U+202E, reorder the words beside them
// unless they're in an isolate. A page's text is in order either way, so these look for the
// isolate.
import calls { Edit, Seen }
import test_tabs { BrowserTab, css }
import server/scenarios { checkpoint, last_as_reply, wait }
import ../share/words { Name, reading }
import ./account
import ./conversation
import ./drafting
import ./estimate { gutters, impact, roof, scaffolding, standard }
import ./helpers { Job, accepted, drafted, job_for, rotten_boards, with_gutters }
import ./main { play }
import ./payments
import ./people { invitee }
import ./proposals
import ./office

with scenarios

fn readings(tab: BrowserTab, selector: Str) -> List<Text> {
  tab.texts(css(selector)).map(it => reading(it))
}

test "a customer's name leaves her address, the history and the rest in order" with test_tabs {
  set_time_limit(2m)
  play(() => {
    (job, name) = (accepted(), each("سارة حداد", "Ann\u{202E}"))
    _ = job.customer.send(Server.account.rename(Edit.of("ann", name)))
    job.customer.send(Server.conversation.write(job.id, "Thank you", none))
    job.issue()

    (office, home) = (job.office_tab(), job.customer_tab())
    for tab in [office, home] {
      expect tab.has_text(css("hgroup"), name)
      for is_printing in [true, false] {
        tab.set_printing(is_printing)
        expect readings(tab, "hgroup span:first-child") == ["[] · 12 Elm Street"]
      }

      expect readings(tab, ".milestone > span")[1] == "[] accepted version 1 for $17,135.50"
      expect readings(tab, ".bubble small") == ["[] · Mar 1, 2027, 9:00 AM"]
    }

    office.click("More")
    office.click("Give more time")
    expect readings(office, "dialog h2") == ["Give [] more time for version 2"]
  })
}

// ## Everything that people type, wherever it's shown

const override = "\u{202E}"
const older: Name = "Old\u{202E}"
const newer: Name = "New\u{202E}"

fn overrides_in(text: Str) -> Int { reading(text).split_text(override).list().size - 1 }

// The elements that are laid out as a paragraph of their own, so that nothing is beside their text.
const paragraphs = """
  :is(h1, h2, p, li, td div, .titled > *, .one-line, .option > *, .about > *, .list small):not(:has(*))
  """

// Each of these is one text, with its old words among the new. A test below looks at their order.
const rewordings = ".rewording > div"

fn expect_in_order(tab: BrowserTab) {
  alone = tab.texts(css(paragraphs)).count(it => it == older or it == newer)
  reworded = overrides_in(tab.texts(css(rewordings)).join(" "))
  expect overrides_in(tab.texts(css("body"))[0]) == alone + reworded
  expect tab.title() == older or tab.title() == newer or overrides_in(tab.title()) == 0
}

// Presses each in turn, and looks at the screen before and after.
fn expect_in_order_along(tab: BrowserTab, address: Str, presses: [Str]) {
  tab.visit(address)
  expect_in_order(tab)
  for target in presses {
    tab.click(target)
    expect_in_order(tab)
  }
}

// Version 1 has been issued, and all that anyone has typed ends in an override.
fn overridden() -> Job {
  job = drafted()
  job.rename_everyone(older, older)
  job.word_the_draft(older, older, older)
  job.issue(note: older)
  job.customer.send(Server.conversation.write(job.id, older, none))
  job
}

// It's been signed, started and paid on. Its draft rewords everything, and changes the choice.
fn overridden_and_redrafted() -> Job {
  job = overridden()
  job.customer.send(Server.proposals.accept(job.id, with_gutters(1), older))
  job.mark(gutters)
  job.unmark(gutters)
  job.mark(roof)
  for _ in 0..2 { job.pay(100, note: older) }
  job.roofer.send(Server.payments.void(job.id, 0, older))
  job.roofer.send(Server.drafting.add_work(job.id, rotten_boards()))
  job.word_the_draft(newer, newer, newer)
  job.change_option(gutters, it => it.kind = :alternative(newer))
  job.change_option(estimate.chimney, it => it.kind = :always)
  job
}

test "nothing that's typed reorders its neighbors on a customer's screens" with test_tabs {
  set_time_limit(2m)
  play(() => {
    job = overridden_and_redrafted()
    (tab, address) = (job.customer_tab(), "/proposals/{job.id}")
    job.issue(note: newer)
    for other in ["/", "{address}/versions/1"] { expect_in_order_along(tab, other, []) }
    expect_in_order_along(tab, address, [
      "What you've already accepted",
      "Every line of the new price",
      "Review and accept",
    ])

    tab.type("Type your name to sign", newer)
    tab.click("Accept and sign")
    expect_in_order_along(tab, address, [css(".history summary")])
  })
}

test "nothing that's typed reorders its neighbors on a roofer's screens" with test_tabs {
  set_time_limit(2m)
  play(() => {
    job = overridden_and_redrafted()
    (tab, address) = (job.office_tab(), "/office/{job.id}")
    (some_work, some_option) =
      (css("tbody tr:nth-child(2) .work-name"), css(".option-list li:first-child .work-name"))

    for other in ["/", "/people"] { expect_in_order_along(tab, other, []) }
    expect_in_order_along(tab, address, ["Void entry 2"])
    expect_in_order_along(tab, address, ["Finish the job"])
    expect_in_order_along(tab, address, ["Preview"])
    expect_in_order_along(tab, address, ["Draft (changed)", some_work, "Remove work"])
    expect_in_order_along(tab, address, ["Draft (changed)", some_option, "Remove option"])
    expect_in_order_along(tab, address, ["Draft (changed)", "Add work"])
    tab.type("Reuse earlier work", "New")
    expect tab.count(css("[role=option]")) > 0
    expect_in_order(tab)

    expect_in_order_along(tab, address, ["More", "Copy for another job"])
    tab.type("Customer", "Old")
    expect tab.count(css("[role=option]")) == 1
    expect_in_order(tab)

    expect_in_order_along(tab, address, ["Issue revision", "Issue it"])
    expect_in_order_along(tab, address, ["More", "Give more time"])
    tab.type("Days from now", "60")
    tab.click("Give the time")
    expect_in_order(tab)
  })
}

test "nor does it in the questions about a proposal that nobody has signed" with test_tabs {
  set_time_limit(2m)
  play(() => {
    job = overridden()
    tab = job.office_tab()
    expect_in_order_along(tab, "/office/{job.id}", ["More", "Take back this proposal"])
    id = job.another(older, address: older, source: :copy_of(job.id)).id
    expect_in_order_along(tab, "/office/{id}", ["More", "Delete this draft"])
  })
}

test "the words that a revision removes leave the new ones in order" with test_tabs {
  play(() => {
    job = drafted()
    job.retitle("New roof", "سارة Elm حداد 12")
    job.issue()
    job.accept(with_gutters(1))
    job.retitle("New roof", "Elm 14")
    job.issue()
    tab = job.customer_tab()
    expect tab.texts(css(".rewording :is(del, ins)")) == ["سارة", "حداد 12", "14"]
    lefts = tab.bounding_boxes(css(".rewording :is(del, ins)")).map(it => it.x)
    expect lefts[0] < lefts[1] < lefts[2]
  })
}

test "another roofer's change is quoted last, and leaves the buttons after it in order"
    with test_tabs {
  play(() => {
    (job, theirs) = (drafted(), "New\u{2069}\u{202E}")
    tab = job.office_tab()
    tab.click("Edit Scaffolding")
    tab.type("Name", "Mine")
    job.change_work(scaffolding, it => it.name = theirs)
    tab.click("Save")
    expect tab.texts(css(".field-error > :first-child"))[0].cut_text(theirs).1 == "\u{2069}”"
    (mine, other) = (tab.bounding_box("Keep mine"), tab.bounding_box("Use theirs"))
    expect (mine.y, mine.x) < (other.y, other.x)
  })
}

fn is_set_apart(sentence: Str) -> Bool {
  sentence.contains(override) and overrides_in(sentence) == 0
}

test "nor does it in a draft's problems, a refusal or a mail" {
  play(() => {
    job = overridden()
    job.accept(with_gutters(1))
    wait(1m)
    since = checkpoint()
    job.issue()
    wait(1m)
    expect is_set_apart(last_as_reply(since.outgoing_calls("MAIL")).body)

    for option in [standard, gutters] { job.mark(option) }
    dropping = proposals.Choice { version: 2, chosen: [roof, standard], total: 15254 }
    expect job.accept(dropping) fails e and is_set_apart(e.message)

    // Two started options are in one group, one is gone, one is alone, and work is left unused.
    job.change_option(gutters, it => it.kind = :alternative(older))
    job.change_option(impact, it => it.kind = :alternative(newer))
    job.change_option(estimate.chimney, it => it.work_ids = [])
    job.mark(roof)
    job.roofer.send(Server.drafting.remove_option(job.id, Seen.of(job.sheet().options[0])))
    expect job.sheet().problems.size == 7 and job.sheet().problems.all(is_set_apart)

    for option in [roof, standard, gutters] { job.unmark(option) }
    job.reset_draft(1)
    job.roofer.send(Server.drafting.remove_option(job.id, Seen.of(job.sheet().options[3])))
    job.roofer.send(Server.drafting.remove_work(job.id, Seen.of(job.sheet().work[6])))
    job.issue()
    expect job.roofer.send(Server.office.set_started(job.id, gutters, true)) fails e
      and is_set_apart(e.message)

    bos = job_for(job.roofer, invitee(job.roofer, "bo"), title: older)
    bos.issue()
    expect job.roofer.send(Server.people.withdraw(bos.customer_id)) fails e
      and is_set_apart(e.message)
  })
}
