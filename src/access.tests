import calls { Edit, Seen }
import server/access_test { Customer }
import server/scenarios { anonymous }
import server/two_worlds
import ./account { joined, signed_in }
import ./book
import ./conversation { photo }
import ./drafting { WorkForm }
import ./estimate { scaffolding }
import ./helpers { Job, accepted, drafted, rotten_boards, with_gutters }
import ./main { play }
import ./people { invited }
import ./proposals

// This fails if a user can see or change what's another's, or use what's only for staff. It finds
// each export by itself, so only what's meant for everyone is listed.
test "each route keeps users apart" with scenarios {
  set_time_limit(15m)
  access_test.run(play, set_up_users, [
    :shared("/_calls/account/join"),
    :shared("/_calls/reset/*"),
    :shared("/_calls/company/details"),
  ])
}

// Each of these plays a scene twice, changing only a secret, and fails if any route then sends an
// outsider something different.
test "only staff can tell what a member's email address is" with scenarios {
  set_time_limit(5m)
  two_worlds.run(play, worlds => {
    (admin, (bo, _)) = (signed_in("admin"), invited("bo"))
    _ = worlds.secretly_either(
      owner: admin,
      outsiders: [bo, anonymous()],
      () => admin.post_call(Server.people.invite("Ann", "ann@example.com", :customer)),
      () => admin.post_call(Server.people.invite("Ann", "amy@example.com", :customer)),
    )
  })
}

test "a customer can't tell what their work costs the roofer" with scenarios {
  set_time_limit(5m)
  two_worlds.run(play, worlds => {
    job = drafted()
    was = job.row(scaffolding).form
    cheap = Edit.of(was, WorkForm { ..was, unit_cost: 1 })
    dear = Edit.of(was, WorkForm { ..was, unit_cost: 1799 })
    _ = worlds.secretly_either(
      owner: job.rae,
      outsiders: [copy job.ann, anonymous()],
      () => job.rae.post_call(Server.drafting.change_work(job.id, scaffolding, cheap)),
      () => job.rae.post_call(Server.drafting.change_work(job.id, scaffolding, dear)),
    )

    job.issue()
    job.ann.send(job.accepting(with_gutters(1)))
    job.issue()
  })
}

test "a customer can't tell that a revision is being drafted" with scenarios {
  set_time_limit(5m)
  two_worlds.run(play, worlds => {
    job = accepted()
    adding = Server.drafting.add_work(job.id, rotten_boards())
    _ = worlds.secretly(owner: job.rae, outsiders: [copy job.ann], () => job.rae.post_call(adding))
  })
}

test "a customer can't tell what another has accepted" with scenarios {
  set_time_limit(5m)
  two_worlds.run(play, worlds => {
    (job, (bo, _)) = (helpers.issued(), invited("bo"))
    accepting = job.accepting(with_gutters(1))
    _ = worlds.secretly(
      owner: job.ann,
      outsiders: [bo, anonymous()],
      () => job.ann.post_call(accepting),
    )
  })
}

// List what a lower role may use after `except`, so that a route that's added later is refused too.
const only_for_owners = """
  /_calls/company/update /_calls/people/* except /_calls/people/list /_calls/people/invite
  /_calls/people/withdraw /_calls/people/set_disabled
  """

// This is called for each of two users, on one server. If the test can't make an export work, it
// prints a line to add here, and a release waits for that.
fn set_up_users(name: Str) -> Customer {
  ((user, user_id), signed_out, admin) = (invited(name), joined("old-{name}"), signed_in("admin"))
  expect signed_out.post("/_calls/sign_out", "").status() == 204

  // Roofers are mailed about every customer, so the test mustn't take them for one customer's own.
  number = access_test.names.find(name) else panic("that's one of the names")
  ((clerk, _), (leaver, leaver_id)) =
    (invited("clerk-{number}", :roofer), invited("left-{number}", :roofer))

  id = clerk.send(Server.book.start(:reroof, user_id, "The {name} roof", "1 {name} Road"))
  job = Job { rae: clerk, ann: user, ann_id: user_id, id }
  job.issue(note: "For {name}")
  user.send(job.accepting(with_gutters(1)))
  user.send(Server.conversation.write(id, "From {name}", photo()))
  expect user.get("/photos/{id}/0").status() == 200

  option = copy job.sheet().options[0]
  _ = clerk.send(Server.drafting.change_option(id, option.id, Edit.of(option.form, option.form)))
  clerk.send(Server.drafting.move_option(id, option.id, none))
  job.issue(note: "Again for {name}")
  user.send(Server.proposals.decline(id, 2))
  _ = clerk.send(Server.book.start(:copy_of(id), user_id, "The {name} garage", ""))
  Customer {
    people: [user],
    staff: [copy admin, copy clerk],  // They may see every user's data.
    staff_only: [
      "/_calls/people/*", "/_calls/company/update", "/_calls/book/*", "/_calls/office/*",
      "/_calls/drafting/*",
    ],
    refused: [(signed_out, "/_calls/account/my_name"), (clerk, only_for_owners)],
    leavers: [(leaver, admin.new_call(Server.people.set_disabled(leaver_id, true)))],
  }
}
