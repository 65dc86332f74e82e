import calls
import tasks
import test_tabs { css }
import server/scenarios {
  TestClient, anonymous, checkpoint, count_files_containing, kill, start, wait,
}
import ./account { signed_in }
import ./helpers { Job, drafted, issued, photo, revised, with_gutters }
import ./main { play }
import ./people { invited }

with scenarios

test "a customer asks a question, and the book shows it until a roofer answers" with test_tabs {
  play(() => {
    job = issued()
    tab = job.customer_tab()
    tab.click("Send")
    expect tab.is_visible("Write a message first.")
    tab.type("Your message", "Do the gutters come in green?")
    tab.click("Send")

    office = job.roofer.open_tab("/")
    expect office.is_visible("Needs a reply")
    office.click("New roof")
    office.type("Your message", "They do.")
    office.click("Send")
    office.visit("/")
    expect not office.is_visible("Needs a reply")
    wait(15s)
    expect tab.texts(css(".bubble p")) == ["Do the gutters come in green?", "They do."]
  })
}

test "the history is in order, and leads to each version as it was issued" with test_tabs {
  play(() => {
    job = revised()
    job.decline(2)
    job.withdraw(2)
    tab = job.customer_tab()
    expect tab.texts(css(".milestone > span")) == [
      "rae issued version 1",
      "ann accepted version 1 for $17,135.50",
      "rae issued version 2",
      "ann declined version 2",
      "Our roofing company withdrew version 2",
    ]

    tab.click("version 2")
    expect tab.texts(css(".total .number")) == ["$16,071.44"]
      and not tab.is_visible("Review and accept")
  })
}

test "a revision shows the photos that have been sent since the price was accepted" with test_tabs {
  play(() => {
    job = issued()
    job.roofer.send(Server.conversation.write(job.id, "Before we began", photo()))
    wait(1h)
    job.accept(with_gutters(1))
    office = job.office_tab()
    office.add_file("rot.png", "image/png", photo().bytes)
    office.type("Your message", "Rot by the chimney")
    office.type("Add a photo", "rot.png")
    office.click("Send")
    job.issue()
    tab = job.customer_tab()
    expect tab.count(css(".photos img")) == 1
    expect tab.attribute(css(".photos img"), "alt") == "Rot by the chimney"
  })
}

test "a photo outlasts a restart, and is only for its customer and the roofers" {
  play(() => {
    (job, (bo, _)) = (issued(), invited("bo"))
    job.roofer.send(Server.conversation.write(job.id, "", photo()))
    kill()
    start([])
    wait(49h)
    statuses = [copy job.customer, copy job.roofer, bo, anonymous()].map(
      it => it.get("/photos/{job.id}/0").status()
    )
    expect statuses == [200, 200, 404, 401]
    expect job.customer.get("/photos/{job.id}/1").status() == 404
  })
}

test "nobody writes on a stranger's proposal or a draft, or sends a file that isn't a picture" {
  play(() => {
    (job, (bo, _)) = (drafted(), invited("bo"))
    hello = Server.conversation.write(job.id, "Hello", none)
    expect job.customer.send(hello) fails e and e.kind is :not_found
    job.issue()
    expect bo.send(hello) fails e and e.kind is :not_found
    expect bo.send(Server.conversation.timeline(job.id)) fails e and e.kind is :not_found
    script = calls.Upload { ..photo(), bytes: "<script></script>".bytes }
    expect job.customer.send(Server.conversation.write(job.id, "", script)) fails e
      and e.message.contains("picture")
  })
}

// ## A customer's limits

const too_many_messages = "You've reached the limit of 500 messages on this proposal."

const too_many_photos =
  "You've reached the limit of 40 photos on this proposal. You can still write without one."

fn send_photos(writer: TestClient, id: Str, count: Int) {
  for _ in 0..count { writer.send(Server.conversation.write(id, "", photo())) }
}

// Returns why Ann's message is refused, having checked that it left nothing behind.
fn refusal(job: Job, has_photo: Bool) -> Text {
  wait(1h)  // So that a message would be mailed.
  (since, history) = (checkpoint(), job.customer.send(Server.conversation.timeline(job.id)))
  marked = calls.Upload { ..photo(), bytes: concat([photo().bytes, "One too many"]) }
  reply = job.customer.post_call(
    Server.conversation.write(job.id, "One too many", if has_photo { marked } else { none })
  )

  wait(1m)
  expect reply.status() == 400
    and job.customer.send(Server.conversation.timeline(job.id)) == history
  expect since.outgoing_calls("MAIL").is_empty() and count_files_containing("One too many") == 0
  reply.text_at("message")
}

test "a customer may send 500 messages on a proposal, and 40 of them with a photo" {
  set_time_limit(5m)
  play(() => {
    job = issued()
    send_photos(job.roofer, job.id, 41)
    send_photos(job.customer, job.id, 40)
    expect refusal(job, has_photo: true) == too_many_photos
    for _ in 40..500 {
      job.customer.send(Server.conversation.write(job.id, "Hello", none))
    }

    for has_photo in [false, true] { expect refusal(job, has_photo) == too_many_messages }

    send_photos(job.roofer, job.id, 1)
    job.decline(1)
    job.accept(with_gutters(1))
    expect job.customer.send(Server.conversation.timeline(job.id))
        .count(it => it.event is :wrote(_, _, _))
      == 542

    garage = job.another("Garage")
    garage.issue()
    send_photos(job.customer, garage.id, 1)
  })
}

test "of three photos that are sent at once with room for one, just one is saved" {
  set_time_limit(3m)
  play(() => {
    job = issued()
    send_photos(job.customer, job.id, 39)
    statuses = simulate(only: [], () => {
      tasks.map_index(
        3,
        _ => job.customer.post_call(Server.conversation.write(job.id, "", photo())).status(),
      )
    })

    expect statuses.sorted() == [200, 400, 400]
  })
}

test "a customer who is made a roofer has no limit, and keeps their messages if that's undone" {
  play(() => {
    (job, owner) = (issued(), signed_in("owner"))
    owner.send(Server.people.set_role(job.customer_id, :roofer))
    send_photos(job.customer, job.id, 41)
    owner.send(Server.people.set_role(job.customer_id, :customer))
    expect refusal(job, has_photo: true) == too_many_photos
    job.customer.send(Server.conversation.write(job.id, "Hello", none))
    expect job.customer.get("/photos/{job.id}/40").status() == 200
  })
}

test "a customer whose photo is refused sends the same text without it" with test_tabs {
  play(() => {
    job = issued()
    send_photos(job.customer, job.id, 40)
    tab = job.customer_tab()
    tab.add_file("rot.png", "image/png", photo().bytes)
    tab.type("Your message", "More rot")
    tab.type("Add a photo", "rot.png")
    tab.click("Send")
    expect tab.is_visible(too_many_photos)
    tab.click("Remove the photo")
    tab.click("Send")
    expect tab.texts(css(".bubble p")) == ["More rot"] and tab.count(css(".bubble img")) == 40
  })
}
