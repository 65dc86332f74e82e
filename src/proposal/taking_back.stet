// Taking back a proposal that went to the wrong customer.
part of proposal

const was_taken_back = "This proposal has been taken back."

pub fn Proposal.take_back(edit self, done: Stamp) {
  @check_not_taken_back()
  if @versions.is_empty() {
    fail calls.invalid("This proposal hasn't been issued, so there's nothing to take back.")
  }

  if @agreement() is some(it) {
    fail calls.invalid(
      "The customer has accepted version {it.version}, so this can't be taken back."
    )
  }

  @taken_back = done
}

pub fn Proposal.check_not_taken_back(self) {
  if @taken_back is not none { fail calls.invalid(was_taken_back) }
}
