// Text with no spaces in it, such as a link, has to wrap, or it hides what's beside it.
import calls
import test_tabs { BrowserTab, css }
import server/scenarios
import ./conversation
import ./estimate { scaffolding }
import ./helpers { Job, accepted, with_gutters }
import ./main { play }
import ./payments
import ./proposals

with scenarios

test "a link in a line's detail is shown whole, and leaves the amounts on a phone's screen"
    with test_tabs {
  play(() => {
    job = accepted()
    link = "https://www.example.com/products/residential_roofing/timberline_hdz_charcoal_30_year"
    job.change_work(scaffolding, it => it.detail = link)
    job.issue()
    tab = job.customer_tab()
    expect not tab.overflows_horizontally(css(".changes td"))

    job.accept(with_gutters(2))
    tab.reload()
    tab.resize(390, 800)
    expect tab.bounding_boxes(css(".bill .number")).all(it => it.x + it.width <= 390)
  })
}

fn word(size: Int) -> Text { "w".repeat(size) }

// A revision is open, and everything that people have typed is one word, as long as it may be.
fn in_long_words() -> Job {
  job = accepted()
  (name, short, long) = (word(100), word(200), word(4000))
  job.rename_everyone(name, short)
  job.word_the_draft(name, short, long)
  job.issue(note: long)
  job.pay(1_000_000, note: long)
  job.pay(1_000_000)
  job.roofer.send(Server.payments.void(job.id, 0, long))
  job.customer.send(Server.conversation.write(job.id, long, none))
  job
}

fn is_cut_off(tab: BrowserTab, address: Str) -> Bool {
  tab.visit(address)
  tab.overflows_horizontally(css("html, main, .card, .option, .titled, .dues dd"))
}

test "no text that people can type runs off a customer's screens" with test_tabs {
  set_time_limit(2m)
  play(() => {
    job = in_long_words()
    tab = job.customer_tab()
    tab.resize(each(390, 1280), 800)
    expect not is_cut_off(tab, "/proposals/{job.id}/versions/2")
    expect not is_cut_off(tab, "/proposals/{job.id}")
    tab.click("Review and accept")
    expect not tab.overflows_horizontally(css("dialog"))

    job.customer.send(Server.proposals.accept(job.id, with_gutters(2), word(100)))
    expect not is_cut_off(tab, "/proposals/{job.id}")
    expect not is_cut_off(tab, "/")
  })
}
