// Text with no spaces in it, such as a link, has to wrap, or it hides what's beside it.
import test_tabs { css }
import server/scenarios
import ./estimate { scaffolding }
import ./helpers { accepted, with_gutters }
import ./main { play }

with scenarios

test "a link in a line's detail is shown whole, and leaves the amounts on a phone's screen"
    with test_tabs {
  play(() => {
    job = accepted()
    link = "https://www.example.com/products/residential_roofing/timberline_hdz_charcoal_30_year"
    job.change_work(scaffolding, it => it.detail = link)
    job.issue()
    tab = job.customer_tab()
    expect not tab.overflows_horizontally(css(".changes td"))

    job.ann.send(job.accepting(with_gutters(2)))
    tab.reload()
    tab.resize(390, 800)
    expect tab.bounding_boxes(css(".bill .number")).all(it => it.x + it.width <= 390)
  })
}
