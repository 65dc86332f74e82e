// The messages about a proposal, in order with all else that has happened to it.
import calls
import server/backend { After, Request, Tx, User }
import server/backend_uploads { SavedFile }
import server/http
import ../share/money { Usd }
import ../share/words { LongText }
import ./access { Folder }
import ./account { Names }
import ./ledger { Direction }
import ./notices
import ./proposal { Stamp }
import ./state { database, Message, State }

pub type Event =
  | issued(version: Int)
  | accepted(version: Int, total: Usd)
  | declined(version: Int)
  | extended(version: Int, until: Moment)
  | withdrawn(version: Int)
  | taken_back
  | marked(option: Text)
  | unmarked(option: Text)
  | finished
  | reopened
  | recorded(direction: Direction, amount: Usd)
  | voided(direction: Direction, amount: Usd)
  | wrote(number: Int, text: Text, has_photo: Bool)

pub data TimelineItem { at: Moment, who: Text, event: Event }

export query timeline(user: User, db: State, id: Text) -> List<TimelineItem> {
  folder = access.issued(db, user, id)
  in_order(folder, access.messages(db, user, folder), db.names, db.company.name)
}

// This isn't given the whole State, so it has nothing of another customer's to let slip.
fn in_order(folder: Folder, messages: [Message], names: Names, company: Str) -> List<TimelineItem> {
  var items = milestones(folder, names, company)
  for number, message in messages {
    items.push(TimelineItem {
      at: message.at,
      who: account.name_in(names, message.author_id),
      event: :wrote(number, message.text, message.photo is not none),
    })
  }

  items.sorted_by(it => it.at)
}

fn milestones(folder: Folder, names: Names, company: Str) -> List<TimelineItem> {
  (proposal, customer) = (folder.proposal, account.name_in(names, folder.customer_id))
  var items = List<TimelineItem>()
  for index, version in proposal.versions {
    who = account.name_in(names, version.issued_by)
    items.push(TimelineItem { at: version.issued_at, who, event: :issued(index + 1) })
  }

  for it in proposal.declines {
    items.push(TimelineItem { at: it.at, who: customer, event: :declined(it.version) })
  }

  for it in proposal.extensions {
    items.push(stamped(it.done, names, :extended(it.version, it.until)))
  }

  for it in proposal.acceptances {
    items.push(TimelineItem { at: it.at, who: customer, event: :accepted(it.version, it.total) })
  }

  for it in proposal.withdrawals {
    items.push(TimelineItem { at: it.at, who: company, event: :withdrawn(it.version) })
  }

  if proposal.taken_back is some(done) { items.push(stamped(done, names, :taken_back)) }

  for it in proposal.starts {
    items.push(stamped(it.done, names, :marked(it.name)))
    if it.undone is some(undone) { items.push(stamped(undone, names, :unmarked(it.name))) }
  }

  for it in proposal.finishes {
    items.push(stamped(it.done, names, :finished))
    if it.undone is some(undone) { items.push(stamped(undone, names, :reopened)) }
  }

  for it in proposal.entries {
    items.push(stamped(it.done, names, :recorded(it.direction, it.amount)))
    if it.voided is some(voiding) {
      items.push(stamped(voiding.done, names, :voided(it.direction, it.amount)))
    }
  }

  items
}

fn stamped(stamp: Stamp, names: Names, take event: Event) -> TimelineItem {
  TimelineItem { at: stamp.at, who: account.name_in(names, stamp.by), event }
}

export mutation write(
  _user: User,
  id: Text,
  text: LongText,
  photo: calls.Upload<12_000_000>?,
) -> After<NewMessage, ()> {
  After(NewMessage { id, text, photo })
}

data NewMessage { id: Text, text: LongText, photo: calls.Upload<12_000_000>? }

NewMessage is backend_uploads.Change {
  fn save(self, user: User, edit db: State, edit tx: Tx, photo: SavedFile?) {
    folder = access.issued(db, user, @id)
    folder.proposal.check_not_taken_back()
    if photo is some(file) and not file.is_picture() {
      fail calls.invalid("Choose a JPEG, PNG, GIF or WebP picture.", field: "photo")
    }

    if @text.is_blank() and photo is none {
      fail calls.invalid("Write a message first.", field: "text")
    }

    earlier = access.messages(db, user, folder)
    if not access.is_roofer(user.role) {
      sent = earlier.filter(it => it.author_id == user.id)

      // As the store's rule counts them.
      prove identical(sent, db.messages_from(user.id, folder.id))
      check_has_room(sent, has_photo: photo is not none)
    }

    follows_own =
      earlier.last() is some(last) and last.author_id == user.id and tx.now < last.at + 15m
    news: notices.News = if access.may_answer(user.id, folder) {
      :customer_wrote
    } else {
      :roofer_wrote
    }

    if not follows_own { notices.tell(edit tx, folder, news) }
    folder.add_message(edit db, Message { author_id: user.id, text: @text, photo, at: tx.now })
  }
}

// What a customer may send on each proposal, so that they can't fill the disk.
const most_messages = 500
const most_photos = 40

fn check_has_room(sent: [Message], has_photo: Bool) {
  if sent.size >= most_messages {
    fail calls.invalid("You've reached the limit of {most_messages} messages on this proposal.")
  }

  if has_photo and sent.count(it => it.photo is not none) >= most_photos {
    fail calls.invalid(
      "You've reached the limit of {most_photos} photos on this proposal. You can still write without one.",
      field: "photo",
    )
  }
}

pub fn find_photo(user: User, db: State, id: Str, number: Int) -> SavedFile {
  access.message(db, user, access.issued(db, user, id), number)?.photo else fail calls.not_found()
}

pub fn send_photo(
  caller: http.SignedIn<Text>,
  edit out: http.Stream,
  request: Request,
  id: Str,
  number: Int,
) {
  backend_uploads.send(
    request,
    caller,
    database.state(),
    database.upload_folder(),
    edit out,
    (db, user) => find_photo(user, db, id, number),
  )
}
