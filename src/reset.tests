import test_tabs { css, open_tab }
import server/scenarios { Reply, anonymous, checkpoint, wait }
import ./account { joined, mailed_code, sign_in_by_form, signed_in }
import ./book
import ./helpers { Job, with_gutters }
import ./main { play }
import ./people { invited }
import ./roles { Role }

test "a mailed link replaces a forgotten password, and works once" with scenarios, test_tabs {
  play(() => {
    (old_session, tab, since) = (joined("ann"), open_tab("/"), checkpoint())
    tab.click("Forgot your password?")
    tab.type("Email", "ann@example.com")
    tab.click("Send a link")
    code = mailed_code("ann", since)

    tab.visit("/reset#{code}")
    tab.type("Password", "another-password")
    tab.click("Set password")
    tab.click("Sign in with it")
    sign_in_by_form(tab, "ann", "another-password")
    tab.click("Account")
    expect tab.is_visible("Sign out")
    expect old_session.send(Server.account.my_name()) fails e and e.kind is :signed_out
    expect anonymous().send(Server.reset.set_password(code, "a-third-password")) fails _
  })
}

// Invites someone who doesn't come, and returns their id and the code in their link.
fn invitation_for(name: Str, role: Role = :customer) -> (Text, Text) {
  since = checkpoint()
  id = signed_in("admin").send(Server.people.invite(name, "{name}@example.com", role))
  (id, mailed_code(name, since))
}

fn ask_for_link(name: Str) -> Reply {
  anonymous().post_call(Server.reset.send_link("{name}@example.com"))
}

test "a customer whose invitation has run out gets one new link, and accepts with it"
    with scenarios, test_tabs {
  play(() => {
    ((rae, _), (ann_id, first_code)) = (invited("rae", :roofer), invitation_for("ann"))
    id = rae.send(Server.book.start(:reroof, ann_id, "New roof", "12 Elm Street"))
    job = Job { rae, ann: anonymous(), ann_id, id }
    job.issue(days: 10)
    wait(24h * 12)
    job.give_more_time(1, 14)
    wait(1m)

    (tab, since) = (open_tab("/reset#{first_code}"), checkpoint())
    tab.type("Password", "a-password")
    tab.click("Set password")
    expect tab.has_text(css("main"), "This link has been used or has expired")
    tab.click("Get a new link")
    tab.type("Email", "ann@example.com")
    tab.click("Send a link")
    code = mailed_code("ann", since)
    wait(5m)
    tab.click("Send a link")
    wait(1m)
    expect since.outgoing_calls("MAIL").size == 1

    tab.visit("/reset#{code}")
    tab.type("Password", "a-password")
    tab.click("Set password")
    ann = signed_in("ann")
    expect not ann.send(Server.account.is_roofer())
    ann.send(job.accepting(with_gutters(1)))
    expect job.summary().status is :accepted
  })
}

test "no other old invitation gets a link, and everyone gets the same reply" with scenarios {
  play(() => {
    owner = signed_in("admin")
    _ = (invitation_for("ann"), invitation_for("rae", :roofer), invitation_for("al", :owner))
    owner.send(Server.people.set_role(invitation_for("promoted").0, :roofer))
    owner.send(Server.people.set_disabled(invitation_for("disabled").0, true))
    owner.send(Server.people.withdraw(invitation_for("withdrawn").0))
    wait(24h * 12)

    (everyone, since) = (owner.send(Server.people.list()), checkpoint())
    replies = ["rae", "al", "promoted", "disabled", "withdrawn", "nobody"].map(ask_for_link)
    wait(1h)
    expect since.outgoing_calls("MAIL").is_empty()

    anns = ask_for_link("ann")
    expect anns.status() == 200 and replies.all(it => it.status() == 200 and it.body == anns.body)
    wait(1h)
    expect since.outgoing_calls("MAIL").size == 1
    expect owner.send(Server.people.list()) == everyone
  })
}
