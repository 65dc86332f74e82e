import tasks
import server/scenarios
import ./helpers { drafted, rotten_boards }
import ./estimate { gutters, scaffolding }
import ./main { play }
import ./people { invited }

with scenarios

test "two roofers who add work at once each get a line of their own" {
  play(() => {
    job = drafted()
    roofers = [copy job.roofer, invited("sam", :roofer).0]
    simulate(only: [], () => {
      _ = tasks.map_index(
        2,
        i => roofers[i].post_call(Server.drafting.add_work(job.id, rotten_boards())),
      )
    })

    expect job.sheet().work[8..].map(it => (it.id, it.cost, it.price))
      == [(14, 338, 617.44), (15, 338, 617.44)]
  })
}

test "work that has changed isn't overwritten or removed from a screen that's behind" {
  play(() => {
    job = drafted()
    seen = job.row(scaffolding)
    job.change_work(scaffolding, it => it.unit_price = 1900)
    late_edit = Edit.of(seen.form, WorkForm { ..seen.form, unit_price: 1700 })
    expect job.roofer.send(Server.drafting.change_work(job.id, scaffolding, late_edit)) fails e
      and e.code == "changed_elsewhere"
    expect job.roofer.send(Server.drafting.remove_work(job.id, Seen.of(seen))) fails e
      and e.code == "changed_elsewhere"
    expect job.row(scaffolding).price == 1900
  })
}

test "an option's form and its work's form tell the same story" {
  play(() => {
    job = drafted()
    was = copy job.sheet().options[3].form
    now = OptionForm { ..was, work_ids: was.work_ids.filter(id => id != scaffolding) }
    _ = job.roofer.send(Server.drafting.change_option(job.id, gutters, Edit.of(was, now)))
    expect not job.row(scaffolding).form.needed_by.has(gutters)
  })
}

test "an alternative joins its group however that's spelled" {
  play(() => {
    job = drafted()
    job.roofer.send(Server.drafting.add_option(job.id, OptionForm {
      name: "Slate",
      kind: :alternative(" shingles"),
    }))

    expect job.sheet().options[5].form.kind == :alternative("Shingles")
  })
}

test "earlier work is found once for each price, with the cheapest first, and 30 at most" {
  play(() => {
    job = drafted()
    for title in ["Garage", "Porch"] { _ = job.another(title) }
    job.change_work(scaffolding, it => it.unit_price = 1500)
    expect job.roofer.send(Server.drafting.earlier_work("scaff")).map(it => it.unit_price)
      == [1500, 1800]

    for number in 1..=31 {
      board = WorkForm { ..rotten_boards(), name: "Board {number}" }
      job.roofer.send(Server.drafting.add_work(job.id, board))
    }

    expect job.roofer.send(Server.drafting.earlier_work("board")).size == 30
  })
}

test "a customer can't read or change their own proposal's draft" {
  play(() => {
    job = drafted()
    expect job.customer.send(Server.drafting.worksheet(job.id)) fails e and e.kind is :forbidden
    expect job.customer.send(Server.drafting.add_work(job.id, rotten_boards())) fails e
      and e.kind is :forbidden
  })
}
