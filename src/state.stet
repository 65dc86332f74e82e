// What the server saves, and the rules that it follows. Rows are held in memory, and each change is
// synced to a log on disk before the reply is sent.
part state/changes

import server/backend_uploads { SavedFile }
import server/members
import server/private_rows { Private }
import server/saved_state
import server/store
import ../share/words { LongText, Name, ShortText }
import ./estimate { Estimate }
import ./estimate_rules
import ./history_rules
import ./invitations { Invitee }
import ./proposal { Proposal }
import ./roles { Role }

// A form shows the message that follows each `where`.
pub type UserName = Text
  where not it.is_blank() and it.char_count() <= 100, "Enter a name of up to 100 characters."

// What customers see at the top of every proposal.
pub data Company {
  name: Name = "Our roofing company",
  phone: ShortText = "",
  license: ShortText = "",
}

pub data Message { author_id: Text, text: LongText, photo: SavedFile?, at: Moment }

pub type State {
  pub company: Company = Company {},
  // By user id. Show these to others, and not email addresses.
  pub names: store.Table<Text, UserName> = store.Table(),
  // Each is owned by its customer.
  pub proposals: store.Table<Text, Private<Proposal>, store.InMemory, ProposalIndexes> =
    store.Table(),
  // By proposal id. They're owned by the office, which isn't anyone's account.
  pub estimates: store.Table<Text, Private<Estimate>> = store.Table(),
  // By proposal id and a number from 0. They're owned by the proposal's customer.
  pub messages: store.Table<(Text, Int), Private<Message>> = store.Table(),
  // src/invitations.stet keeps these two. The table is by user id, and nothing reads the count.
  pub invitees: store.Table<Text, Invitee> = store.Table(),
  pub link_requests: Int = 0,
}

pub const office = "office"

pub data ProposalIndexes { customer: store.Index<Text> }

pub ProposalIndexes is store.Indexes<Text, Private<Proposal>> {
  fn add_keys(edit self, _id: Text, row: Private<Proposal>) { @customer.add(row.owner) }
}

pub State is store.Tables

pub const database = saved_state.Database<State>.new()

// Users sign in with an email address that they've shown is theirs. Their session is in a cookie.
pub const store_options: saved_state.Options = saved_state.Options {
  members: members.Options {
    token_transport: :cookie,
    names: :confirmed_emails,
    // So that an owner who leaves can be removed by another.
    top_role: Role.owner.rank(),
  },
}

pub State is saved_state.Stored {
  keeps_members = true
  keeps_jobs = true
  keeps_files = true
  staff_role = Role.roofer.rank()  // The lowest rank for an export that takes `Staff`.

  // This runs after every change, whichever mutation, job or sign-up made it. If a rule is broken,
  // nothing is saved. state.tests breaks each one on purpose.
  //
  // Each `proved require` has its rule proved too. They stay in this function, since `stet review`
  // loses track of a rule that's moved to a helper.
  fn rules(before: State, after: State, edit tx: saved_state.Tx) {
    // A new table won't compile until it's listed here, so give it a rule. Only the last two have
    // none.
    State { company, names, proposals: _, estimates, messages: _, invitees: _, link_requests: _ } =
      after

    (is_roofer, is_owner) = (tx.role >= Role.roofer.rank(), tx.role >= Role.owner.rank())

    // ## What's on record
    past_is_fixed = tx.keeps_rule(
      "what's been issued or accepted is never changed",
      keeps_each_past(before, after),
    )
    proved require past_is_fixed

    job_record_is_fixed = tx.keeps_rule(
      "a mark, a finish or an entry is kept, and undone at most once",
      all_proposals(before, after, history_rules.keeps_the_job_record),
    )
    proved require job_record_is_fixed

    // ## Who may do what
    name_is_own = tx.keeps_rule(
      "only a roofer can set someone else's name",
      is_roofer or names.all_changes(before.names, (id, _, _) => id == tx.user_id),
    )
    proved require name_is_own

    owner_sets_company = tx.keeps_rule(
      "only an owner can change the company's details",
      is_owner or company == before.company,
    )
    proved require owner_sets_company

    roofer_runs_job = tx.keeps_rule(
      "only a roofer can draft, issue, extend, withdraw, take back, mark, finish or record",
      is_roofer or makes_no_roofers_move(before, after),
    )
    proved require roofer_runs_job

    customer_answers = tx.keeps_rule(
      "only its customer can accept or decline a proposal",
      answers_only_own(before, after, tx.user_id),
    )
    proved require customer_answers

    // ## Accepting, more time and taking back
    accepts_fairly = tx.keeps_rule(
      "only the current version is accepted, and at its own price",
      all_proposals(before, after, (was, now) => history_rules.accepts_fairly(was, now, tx.now)),
    )
    proved require accepts_fairly

    extends_fairly = tx.keeps_rule(
      "more time only puts off the latest version's deadline",
      all_proposals(before, after, history_rules.extends_fairly),
    )
    proved require extends_fairly

    takes_back_fairly = tx.keeps_rule(
      "what's taken back was never accepted, and stays as it was",
      all_proposals(before, after, history_rules.takes_back_fairly)
        and writes_on_nothing_taken_back(before, after),
    )
    proved require takes_back_fairly

    // ## Starting and finishing
    leaves_room = tx.keeps_rule(
      "an open version has room for all that's started",
      all_proposals(before, after, (was, now) => history_rules.leaves_room(was, now, tx.now)),
    )
    proved require leaves_room

    finishes_fairly = tx.keeps_rule(
      "a finished job is accepted, with no open version and no new marks",
      all_proposals(before, after, (was, now) => history_rules.finishes_fairly(was, now, tx.now)),
    )
    proved require finishes_fairly

    // ## Drafts
    // The proof runs out if this walk is in a helper, as the others are.
    ids_are_new = tx.keeps_rule(
      "an id is never used again",
      estimates.all_changes(before.estimates, (_, was, now) => uses_no_id_again(was, now)),
    )
    proved require ids_are_new

    // ## Messages
    messages_are_fixed = tx.keeps_rule(
      "a message is only added, by a roofer or the proposal's customer",
      only_adds_messages(before, after, tx.user_id, is_roofer),
    )
    proved require messages_are_fixed

    within_limits = tx.keeps_rule(
      "a customer adds at most 500 messages and 40 photos to a proposal",
      is_roofer or is_within_limits(before, after, tx.user_id),
    )
    proved require within_limits
  }

  // These are also tested on all the saved rows when a new release starts.
  fn invariants(before: State, after: State, edit checks: saved_state.Checks) {
    is_in_step = checks.keeps_rule(
      "a proposal has an estimate, with a plan for each version",
      stays_in_step(before, after),
    )
    proved require is_in_step

    prices_add_up = checks.keeps_rule(
      "an accepted price is the total of its version's lines",
      stays_true(before, after, history_rules.has_true_prices),
    )
    proved require prices_add_up

    starts_are_accepted = checks.keeps_rule(
      "every started option is in the accepted choice",
      stays_true(before, after, history_rules.has_accepted_what_is_started),
    )
    proved require starts_are_accepted

    payments_are_sound = checks.keeps_rule(
      "only an accepted job is paid, and never less than nothing",
      stays_true(before, after, history_rules.has_sound_payments),
    )
    proved require payments_are_sound
  }
}

// A proposal's messages by their numbers, with none of them opened.
pub fn State.messages_on(self, id: Str) -> List<Private<Message>?> {
  List.filled_by(@messages.count_under(id), number => @messages.get((Text(id), number)))
}

pub fn State.messages_from(self, customer_id: Str, id: Str) -> List<Message> {
  @messages_on(id)
    .filter_map(row => copy (try row).read(private_rows.read_as(customer_id)))
    .filter(it => it.author_id == customer_id)
}
