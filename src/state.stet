// What the server saves, and the rules that it follows. Rows are held in memory, and each change is
// synced to a log on disk before the reply is sent.
import server/backend_uploads { SavedFile }
import server/members
import server/private_rows { Private }
import server/saved_state
import server/store
import ../share/words { LongText, Name, ShortText }
import ./estimate { Estimate }
import ./estimate_rules
import ./history_rules
import ./invitations { Invitee }
import ./proposal { Proposal }
import ./roles { Role }

// A form shows the message that follows each `where`.
pub type UserName = Text
  where not it.is_blank() and it.char_count() <= 100, "Enter a name of up to 100 characters."

// What customers see at the top of every proposal.
pub data Company {
  name: Name = "Our roofing company",
  phone: ShortText = "",
  license: ShortText = "",
}

pub data Message { author_id: Text, text: LongText, photo: SavedFile?, at: Moment }

pub type State {
  pub company: Company = Company {},
  // By user id. Show these to others, and not email addresses.
  pub names: store.Table<Text, UserName> = store.Table(),
  // Each is owned by its customer.
  pub proposals: store.Table<Text, Private<Proposal>, store.InMemory, ProposalIndexes> =
    store.Table(),
  // By proposal id. They're owned by the office, which isn't anyone's account.
  pub estimates: store.Table<Text, Private<Estimate>> = store.Table(),
  // By proposal id and a number from 0. They're owned by the proposal's customer.
  pub messages: store.Table<(Text, Int), Private<Message>> = store.Table(),
  // src/invitations.stet keeps these two. The table is by user id, and nothing reads the count.
  pub invitees: store.Table<Text, Invitee> = store.Table(),
  pub link_requests: Int = 0,
}

pub const office = "office"

pub data ProposalIndexes { customer: store.Index<Text> }

pub ProposalIndexes is store.Indexes<Text, Private<Proposal>> {
  fn add_keys(edit self, _id: Text, row: Private<Proposal>) { @customer.add(row.owner) }
}

pub State is store.Tables

pub const database = saved_state.Database<State>.new()

// Users sign in with an email address that they've shown is theirs. Their session is in a cookie.
pub const store_options: saved_state.Options = saved_state.Options {
  members: members.Options {
    token_transport: :cookie,
    names: :confirmed_emails,
    // So that an owner who leaves can be removed by another.
    top_role: Role.owner.rank(),
  },
}

pub State is saved_state.Stored {
  keeps_members = true
  keeps_jobs = true
  keeps_files = true
  staff_role = Role.roofer.rank()  // The lowest rank for an export that takes `Staff`.

  // This runs after every change, whichever mutation, job or sign-up made it. If a rule is broken,
  // nothing is saved. state.tests breaks each one on purpose.
  fn rules(before: State, after: State, edit tx: saved_state.Tx) {
    // A new table won't compile until it's listed here. Give it a rule, or write `name: _`.
    State { company, names, proposals, estimates, messages, invitees: _, link_requests: _ } = after
    is_roofer = tx.role >= Role.roofer.rank()

    only_own_name = names.all_changes(before.names, (member_id, _, _) => member_id == tx.user_id)
    kept_names =
      tx.keeps_rule("only a roofer can set someone else's name", only_own_name or is_roofer)
    proved require kept_names

    by_owner = company == before.company or tx.role >= Role.owner.rank()
    kept_by_owner = tx.keeps_rule("only an owner can change the company's details", by_owner)
    proved require kept_by_owner

    by_roofers = is_roofer
      or (estimates.all_changes(before.estimates, (_, _, _) => false)
        and proposals.all_changes(before.proposals, (_, was, now) => {
          was is not none
            and now is not none
            and not history_rules.has_roofers_move(inside(was), inside(now))
        }))

    kept_by_roofers = tx.keeps_rule(
      "only a roofer can draft, issue, extend, withdraw, take back, mark, finish or record",
      by_roofers,
    )
    proved require kept_by_roofers

    keeps_the_past = proposals.all_changes(before.proposals, (_, was, now) => {
      (was is none or now is none or was?.owner == now?.owner)
        and history_rules.keeps_the_past(inside(was), inside(now))
    })

    kept_the_past = tx.keeps_rule("what's been issued or accepted is never changed", keeps_the_past)
    proved require kept_the_past

    by_customer = proposals.all_changes(before.proposals, (_, was, now) => {
      was?.owner == tx.user_id or not history_rules.has_customers_move(inside(was), inside(now))
    })

    kept_by_customer =
      tx.keeps_rule("only its customer can accept or decline a proposal", by_customer)
    proved require kept_by_customer

    accepts_fairly = proposals.all_changes(before.proposals, (_, was, now) => {
      history_rules.accepts_fairly(inside(was), inside(now), tx.now)
    })

    kept_fair =
      tx.keeps_rule("only the current version is accepted, and at its own price", accepts_fairly)
    proved require kept_fair

    extends_fairly = proposals.all_changes(before.proposals, (_, was, now) => {
      history_rules.extends_fairly(inside(was), inside(now))
    })

    kept_extending =
      tx.keeps_rule("more time only puts off the latest version's deadline", extends_fairly)
    proved require kept_extending

    takes_back_fairly = proposals.all_changes(before.proposals, (_, was, now) => {
      history_rules.takes_back_fairly(inside(was), inside(now))
    })
      and messages.all_changes(before.messages, ((id, _), _, _) => {
        inside(proposals.get(id)).taken_back is none
      })

    kept_taking_back =
      tx.keeps_rule("what's taken back was never accepted, and stays as it was", takes_back_fairly)
    proved require kept_taking_back

    keeps_the_record = proposals.all_changes(before.proposals, (_, was, now) => {
      history_rules.keeps_the_job_record(inside(was), inside(now))
    })

    kept_the_record = tx.keeps_rule(
      "a mark, a finish or an entry is kept, and undone at most once",
      keeps_the_record,
    )
    proved require kept_the_record

    leaves_room = proposals.all_changes(before.proposals, (_, was, now) => {
      history_rules.leaves_room(inside(was), inside(now), tx.now)
    })

    kept_room = tx.keeps_rule("an open version has room for all that's started", leaves_room)
    proved require kept_room

    finishes_fairly = proposals.all_changes(before.proposals, (_, was, now) => {
      history_rules.finishes_fairly(inside(was), inside(now), tx.now)
    })

    kept_finishing = tx.keeps_rule(
      "a finished job is accepted, with no open version and no new marks",
      finishes_fairly,
    )
    proved require kept_finishing

    ids_are_new = estimates.all_changes(before.estimates, (_, was, now) => {
      if was is some(earlier) and now is some(later) {
        estimate_rules.uses_no_id_again(estimate_in(earlier), estimate_in(later))
      } else {
        true
      }
    })

    kept_ids = tx.keeps_rule("an id is never used again", ids_are_new)
    proved require kept_ids

    // Messages are read by their numbers, so one that skipped a number would be lost.
    only_added = messages.all_changes(before.messages, ((id, number), was, now) => {
      was is none
        and number == before.messages.count_under(id)
        and now?.owner == proposals.get(id)?.owner
        and (is_roofer or now?.owner == tx.user_id)
    })

    kept_messages =
      tx.keeps_rule("a message is only added, by a roofer or the proposal's customer", only_added)
    proved require kept_messages

    // This isn't an invariant, since what was saved before there were limits all stays.
    within_limits = is_roofer or messages.all_changes(before.messages, ((id, _), _, now) => {
      sent = before.messages_from(tx.user_id, id)
      now is some(stored)
        and stored.read(private_rows.read_as(tx.user_id)) is some(added)
        and added.author_id == tx.user_id
        and sent.size < 500
        and (added.photo is none or sent.count(it => it.photo is not none) < 40)
    })

    kept_limits = tx.keeps_rule(
      "a customer adds at most 500 messages and 40 photos to a proposal",
      within_limits,
    )
    proved require kept_limits
  }

  // These are also tested on all the saved rows when a new release starts. A proof begins from any
  // rows at all, so each says that a proposal is right unless it was wrong already. At a start,
  // `before` is empty, and none was.
  fn invariants(before: State, after: State, edit checks: saved_state.Checks) {
    State { proposals, estimates, .. } = after
    stays_in_step = proposals.all_changes(
      before.proposals,
      (id, _, _) => keeps_step(before, after, id),
    ) and estimates.all_changes(before.estimates, (id, _, _) => keeps_step(before, after, id))
    kept_in_step =
      checks.keeps_rule("a proposal has an estimate, with a plan for each version", stays_in_step)
    proved require kept_in_step

    prices_hold = proposals.all_changes(before.proposals, (_, was, now) => {
      history_rules.has_true_prices(inside(now)) or not history_rules.has_true_prices(inside(was))
    })

    kept_prices =
      checks.keeps_rule("an accepted price is the total of its version's lines", prices_hold)
    proved require kept_prices

    starts_hold = proposals.all_changes(before.proposals, (_, was, now) => {
      history_rules.has_accepted_what_is_started(inside(now))
        or not history_rules.has_accepted_what_is_started(inside(was))
    })

    kept_starts = checks.keeps_rule("every started option is in the accepted choice", starts_hold)
    proved require kept_starts

    payments_hold = proposals.all_changes(before.proposals, (_, was, now) => {
      history_rules.has_sound_payments(inside(now))
        or not history_rules.has_sound_payments(inside(was))
    })

    kept_payments =
      checks.keeps_rule("only an accepted job is paid, and never less than nothing", payments_hold)
    proved require kept_payments
  }
}

fn keeps_step(before: State, after: State, id: Str) -> Bool {
  after.is_in_step(id) or not before.is_in_step(id)
}

fn State.is_in_step(self, id: Str) -> Bool {
  proposal = @proposals.get(id)
  stored = @estimates.get(id) else return proposal is none
  proposal is not none
    and estimate_rules.has_a_plan_for_each_version(estimate_in(stored), inside(proposal))
}

// A proposal's messages by their numbers, with none of them opened.
pub fn State.messages_on(self, id: Str) -> List<Private<Message>?> {
  List.filled_by(@messages.count_under(id), number => @messages.get((Text(id), number)))
}

pub fn State.messages_from(self, customer_id: Str, id: Str) -> List<Message> {
  @messages_on(id)
    .filter_map(row => copy (try row).read(private_rows.read_as(customer_id)))
    .filter(it => it.author_id == customer_id)
}

fn estimate_in(stored: Private<Estimate>) -> read Estimate {
  stored.read(private_rows.read_as(stored.owner)) else never
}

// To the rules, a row that isn't there is a proposal with nothing in it.
fn inside(row: Private<Proposal>?) -> Proposal {
  stored = row else return Proposal {}
  stored.read(private_rows.read_as(stored.owner)) else never
}
