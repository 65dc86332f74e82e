import tasks
import test_tabs { css, open_tab }
import server/jobs { Queue }
import server/saved_state
import server/scenarios { Reply, anonymous, checkpoint, kill, now, set_disk_fault, start, wait }
import ./account { joined, mailed_code, sign_in_by_form, signed_in }
import ./helpers { drafted_for_invitee, with_gutters }
import ./main { play }
import ./people { invited }
import ./reset
import ./roles { Role }

test "a mailed link replaces a forgotten password, and works once" with scenarios, test_tabs {
  play(() => {
    (old_session, tab, since) = (joined("ann"), open_tab("/"), checkpoint())
    tab.click("Forgot your password?")
    tab.type("Email", "ann@example.com")
    tab.click("Send a link")
    code = mailed_code("ann", since)

    tab.visit("/reset#{code}")
    tab.type("Password", "another-password")
    tab.click("Set password")
    tab.click("Sign in with it")
    sign_in_by_form(tab, "ann", "another-password")
    tab.click("Account")
    expect tab.is_visible("Sign out")
    expect old_session.send(Server.account.my_name()) fails e and e.kind is :signed_out
    expect anonymous().send(Server.reset.set_password(code, "a-third-password")) fails _
  })
}

// Invites someone who doesn't come, and returns their id and the code in their link.
fn invitation_for(name: Str, role: Role = :customer) -> (Text, Text) {
  since = checkpoint()
  id = signed_in("owner").send(Server.people.invite(name, "{name}@example.com", role))
  (id, mailed_code(name, since))
}

fn ask_for_link(name: Str) -> Reply {
  anonymous().post_call(Server.reset.send_link("{name}@example.com"))
}

test "a customer whose invitation has run out gets one new link, and accepts with it"
    with scenarios, test_tabs {
  play(() => {
    (beginning, job) = (checkpoint(), drafted_for_invitee())
    first_code = mailed_code("ann", beginning)
    job.issue(days: 10)
    wait(24h * 12)
    job.give_more_time(1, 14)
    wait(1m)

    (tab, since) = (open_tab("/reset#{first_code}"), checkpoint())
    tab.type("Password", "a-password")
    tab.click("Set password")
    expect tab.has_text(css("main"), "This link has been used or has expired")
    tab.click("Get a new link")
    tab.type("Email", "ann@example.com")
    tab.click("Send a link")
    code = mailed_code("ann", since)
    wait(5m)
    tab.click("Send a link")
    wait(1m)
    expect since.outgoing_calls("MAIL").size == 1

    tab.visit("/reset#{code}")
    tab.type("Password", "a-password")
    tab.click("Set password")
    ann = signed_in("ann")
    expect not ann.send(Server.account.is_roofer())
    ann.send(job.accepting(with_gutters(1)))
    expect job.summary().status is :accepted
  })
}

test "no other old invitation gets a link, and everyone gets the same reply" with scenarios {
  play(() => {
    owner = signed_in("owner")
    _ = (invitation_for("ann"), invitation_for("rae", :roofer), invitation_for("al", :owner))
    owner.send(Server.people.set_role(invitation_for("promoted").0, :roofer))
    owner.send(Server.people.set_disabled(invitation_for("disabled").0, true))
    owner.send(Server.people.withdraw(invitation_for("withdrawn").0))
    wait(24h * 12)

    (everyone, since) = (owner.send(Server.people.list()), checkpoint())
    replies = ["rae", "al", "promoted", "disabled", "withdrawn", "nobody"].map(ask_for_link)
    wait(1h)
    expect since.outgoing_calls("MAIL").is_empty()

    anns = ask_for_link("ann")
    expect anns.status() == 200 and replies.all(it => it.status() == 200 and it.body == anns.body)
    wait(1h)
    expect since.outgoing_calls("MAIL").size == 1
    expect owner.send(Server.people.list()) == everyone
  })
}

test "a link that has outlasted a roofer's week is refused just as one that has expired is"
    with scenarios {
  play(() => {
    (ann_id, expired) = invitation_for("ann")
    wait(24h * 12)
    since = checkpoint()
    _ = ask_for_link("ann")
    renewed = mailed_code("ann", since)
    signed_in("owner").send(Server.people.set_role(ann_id, :roofer))
    replies = [expired, renewed].map(code => {
      anonymous().post_call(Server.reset.set_password(code, "a-password"))
    })

    expect replies.all(it => it.status() == 400) and replies[0].body == replies[1].body
  })
}

test "a reply takes as long for one address as for another" with scenarios {
  play(() => {
    _ = (invitation_for("ann"), invitation_for("rae", :roofer), joined("bo"))
    wait(24h * 12)
    set_disk_fault(:slow(1s))
    seconds = ["nobody", "ann", "ann", "rae", "bo"].map(name => {
      wait(1m)
      began = now()
      _ = ask_for_link(name)
      (now() - began) / 1000
    })

    expect seconds.all(it => it == seconds[0])
  })
}

test "a caller who has asked too often is refused alike for every address" with scenarios {
  play(() => {
    _ = invitation_for("ann")
    wait(24h * 12)
    expect List.filled_by(60, _ => ask_for_link("ann").status()).all(it => it == 200)
    expect ["nobody", "ann"].all(name => ask_for_link(name).contains("too many attempts"))
  })
}

test "requests that come at once share one link" with scenarios {
  play(() => {
    _ = invitation_for("ann")
    wait(24h * 12)
    since = checkpoint()
    simulate(only: [], () => { _ = tasks.map_index(3, _ => ask_for_link("ann")) })
    wait(1h)
    expect since.outgoing_calls("MAIL").size == 1
    anonymous().send(Server.reset.set_password(mailed_code("ann", since), "a-password"))
  })
}

test "a customer who was invited by an earlier release gets a link, but not one for a roofer" {
  var db = State {}, tx = saved_state.fake_tx("", Clock.now())
  id = members.add_account(edit tx, "ann@example.com", members.no_password(), database).id
  ann = tx.members.get(id) else panic("she was just added")
  renew(edit db, edit tx, ann)
  expect members.ResetMails {}.count_for(tx, id) == 1
  expect not has_lapsed(db, ann, tx.now)
  expect has_lapsed(db, Member { ..ann, role: Role.roofer.rank() }, tx.now)
}

test "a roofer who took up their invitation can reset their password after its week"
    with scenarios {
  play(() => {
    _ = invited("rae", :roofer)
    wait(24h * 12)
    since = checkpoint()
    _ = ask_for_link("rae")
    anonymous().send(Server.reset.set_password(mailed_code("rae", since), "another-password"))
  })
}

// ## An invitation's whole life, against a plain model

type Step =
  | ask
  | ask_in_capitals
  | invite_again
  | set_role(Role)
  | set_disabled(Bool)
  | six_minutes
  | four_days
  | crash

// Each takes 15 seconds, so these never add up to a pause.
type Steps = List<Step> where it.size <= 12

const day = 24 * 60

// The times are in minutes since the first invitation.
data Model {
  role: Role,
  now: Int = 0,
  invited_at: Int = 0,
  mailed_at: Int = 0,
  link_ends_at: Int = 7 * day,
  is_disabled: Bool = false,
}

// Nothing that's asked for brings back a roofer's or an owner's invitation, however it ended.
fn Model.may_come_in(self) -> Bool {
  not @is_disabled and (@role is :customer or @now < min(@invited_at + 7 * day, @link_ends_at))
}

// Returns whether the step mails a link.
fn Model.follow(edit self, step: Step) -> Bool {
  match step {
    :ask | :ask_in_capitals if @may_come_in() and @now >= @mailed_at + 10 => {
      if @role is :customer { @link_ends_at = @now + 7 * day }
      @mailed_at = @now
      return true
    }
    :invite_again if not @is_disabled => {
      self = Model { ..self, invited_at: @now, mailed_at: @now, link_ends_at: @now + 7 * day }
      return true
    }
    :set_role(role) => @role = role
    :set_disabled(is_disabled) => {
      @is_disabled = is_disabled
      if is_disabled { @link_ends_at = @now }
    }
    :six_minutes => @now += 6
    :four_days => @now += 4 * day
    else => {}
  }

  false
}

fn take_step(step: Step, id: Text, role: Role) {
  owner = signed_in("owner")
  match step {
    :ask | :ask_in_capitals => {
      reply = ask_for_link(if step is :ask { "ann" } else { "ANN" })
      expect reply.status() == 200 and reply.body == ask_for_link("nobody").body
    }
    :invite_again => _ = owner.post_call(Server.people.invite("ann", "ann@example.com", role))
    :set_role(new_role) => owner.send(Server.people.set_role(id, new_role))
    :set_disabled(is_disabled) => owner.send(Server.people.set_disabled(id, is_disabled))
    :six_minutes => wait(6m)
    :four_days => wait(96h)
    :crash => {
      kill()
      start([])
    }
  }

  wait(15s)
}

fn check_against_model(first_role: Role, steps: [Step]) {
  play(() => {
    (beginning, (id, _)) = (checkpoint(), invitation_for("ann", first_role))
    var model = Model { role: first_role }
    for step in steps {
      since = checkpoint()
      take_step(step, id, model.role)
      expect since.outgoing_calls("MAIL").size == if model.follow(step) { 1 } else { 0 }
    }

    choosing = Server.reset.set_password(mailed_code("ann", beginning), "a-password")
    if model.may_come_in() and model.now < model.link_ends_at {
      anonymous().send(choosing)
      _ = signed_in("ann")
    } else {
      expect anonymous().send(choosing) fails e
        and e.message == "This link has been used or has expired."
    }

    everyone = signed_in("owner").send(Server.people.list())
    expect everyone.first_where(it => it.id == id)?.role == model.role
  })
}

test "an invited customer can always get a link that works, and anyone else only for a week" (
  role: Role,
  steps: Steps,
) with scenarios {
  set_time_limit(5m)
  check_against_model(role, steps)
}

// Drawn steps seldom come in these orders.
const awkward_histories: List<List<Step>> = [
  [:ask, :six_minutes, :ask, :six_minutes, :ask_in_capitals, :crash, :ask],
  [:four_days, :ask, :four_days],
  [:four_days, :four_days, :ask_in_capitals, :six_minutes, :ask, :six_minutes, :ask],
  [:four_days, :four_days, :invite_again, :ask, :set_role(:roofer), :four_days, :ask],
  [:four_days, :ask, :set_role(:roofer)],
  [:four_days, :ask, :set_role(:roofer), :four_days, :ask],
  [:four_days, :ask, :set_role(:customer), :ask],
  [:four_days, :four_days, :set_role(:customer), :ask],
  [:four_days, :four_days, :set_role(:customer), :ask, :set_role(:owner)],
  [:set_disabled(true), :four_days, :ask, :set_disabled(false), :ask],
]

test "that holds when links are asked for between changes of role, and close together"
    with scenarios {
  set_time_limit(5m)
  check_against_model(each(Role.all), each(awkward_histories))
}
