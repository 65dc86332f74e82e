// Text with no spaces in it, such as a link, has to wrap, or it hides what's beside it.
import calls { Edit }
import test_tabs { BrowserTab, css }
import server/scenarios
import ./account { signed_in }
import ./company
import ./conversation
import ./drafting { OptionForm, Wording }
import ./estimate { scaffolding }
import ./helpers { Job, accepted, with_gutters }
import ./main { play }
import ./payments
import ./proposals

with scenarios

test "a link in a line's detail is shown whole, and leaves the amounts on a phone's screen"
    with test_tabs {
  play(() => {
    job = accepted()
    link = "https://www.example.com/products/residential_roofing/timberline_hdz_charcoal_30_year"
    job.change_work(scaffolding, it => it.detail = link)
    job.issue()
    tab = job.customer_tab()
    expect not tab.overflows_horizontally(css(".changes td"))

    job.accept(with_gutters(2))
    tab.reload()
    tab.resize(390, 800)
    expect tab.bounding_boxes(css(".bill .number")).all(it => it.x + it.width <= 390)
  })
}

fn word(size: Int) -> Text { "w".repeat(size) }

// Makes everything that people type one word, as long as it may be, and issues that as a revision.
fn revise_to_long_words(job: Job) {
  (name, short, long) = (word(100), word(200), word(4000))
  (owner, sheet) = (signed_in("admin"), job.sheet())
  details = company.Details { name, phone: short, license: short }
  _ = owner.send(Server.company.update(Edit.of(owner.send(Server.company.details()), details)))
  _ = job.ann.send(Server.account.rename(Edit.of("ann", name)))
  _ = job.rae.send(Server.account.rename(Edit.of("rae", name)))

  wording = Wording { title: name, address: short, terms: long, deposit: :third }
  _ = job.rae.send(Server.drafting.reword(job.id, Edit.of(sheet.wording, wording)))
  for row in sheet.options {
    var form = OptionForm { ..row.form, name, description: long }
    if form.kind is :alternative(_) { form.kind = :alternative(name) }
    _ = job.rae.send(Server.drafting.change_option(job.id, row.id, Edit.of(row.form, form)))
  }

  job.change_work(scaffolding, it => {
    it.name = name
    it.detail = short
    it.unit = short
  })

  job.issue(note: long)
  job.pay(1_000_000, note: long)
  job.pay(1_000_000)
  job.rae.send(Server.payments.void(job.id, 0, long))
  job.ann.send(Server.conversation.write(job.id, long, none))
}

fn is_cut_off(tab: BrowserTab, address: Str) -> Bool {
  tab.visit(address)
  tab.overflows_horizontally(css("html, main, .card, .option, .titled, .dues dd"))
}

test "no text that people can type runs off a customer's screens" with test_tabs {
  set_time_limit(2m)
  play(() => {
    job = accepted()
    revise_to_long_words(job)
    tab = job.customer_tab()
    tab.resize(each(390, 1280), 800)
    expect not is_cut_off(tab, "/proposals/{job.id}/versions/2")
    expect not is_cut_off(tab, "/proposals/{job.id}")
    tab.click("Review and accept")
    expect not tab.overflows_horizontally(css("dialog"))

    job.ann.send(Server.proposals.accept(job.id, with_gutters(2), word(100)))
    expect not is_cut_off(tab, "/proposals/{job.id}")
    expect not is_cut_off(tab, "/")
  })
}
