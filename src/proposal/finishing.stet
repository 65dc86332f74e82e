// Finishing a job, and reopening it.
part of proposal

// When a job was finished, and when it was reopened if it has been.
pub data Finish { done: Stamp, undone: Stamp? = none }

pub fn Proposal.is_finished(self) -> Bool { @finishes.last() is some(it) and it.undone is none }

fn Proposal.check_in_progress(self) {
  @check_not_taken_back()
  if @is_finished() { fail calls.invalid("This job is finished. Reopen it first.") }
}

pub fn Proposal.finish(edit self, done: Stamp) {
  @check_not_taken_back()
  if @agreement() is none { fail calls.invalid(never_accepted) }
  if @is_finished() { fail calls.invalid("This job is already finished.") }
  if @has_open_version(done.at) {
    fail calls.invalid("Version {@versions.size} is still open. Withdraw it first.")
  }

  @finishes.push(Finish { done })
}

pub fn Proposal.reopen(edit self, undone: Stamp) {
  @check_not_taken_back()
  if not @is_finished() { fail calls.invalid("This job isn't finished.") }
  @finishes[@finishes.size - 1].undone = undone
}
