// Where a proposal has got to.

pub table Status    | label: Str          | tone: Literal {
  draft             | "Draft"             | ""
  waiting           | "Awaiting answer"   | "hue-1"
  accepted          | "Accepted"          | "success"
  revised           | "Revision waiting"  | "warning"
  revision_declined | "Revision declined" | "danger"
  revision_expired  | "Revision expired"  | "danger"
  finished          | "Finished"          | "hue-2"
  paid              | "Paid"              | "success"
  declined          | "Declined"          | "danger"
  expired           | "Expired"           | ""
  withdrawn         | "Withdrawn"         | ""
  taken_back        | "Taken back"        | ""
}
