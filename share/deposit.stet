// The share of a price that's due once work has started.
import json { Json }
import ./money { Usd }

pub table Deposit | label: Str   | parts: Int? {
  nothing         | "No deposit" | none
  tenth           | "A tenth"    | 10
  quarter         | "A quarter"  | 4
  third           | "A third"    | 3
  half            | "Half"       | 2
}

pub Deposit is Json

// It's rounded as a line is: to the nearest cent, with half a cent going up.
pub fn Deposit.on(self, price: Usd) -> Usd {
  claim if price >= 0 {
    match self {
      :nothing => result == 0
      :tenth => is_nearest(result, price, 10)
      :quarter => is_nearest(result, price, 4)
      :third => is_nearest(result, price, 3)
      :half => is_nearest(result, price, 2)
    }
  }

  price.div(@parts else return 0, :half_up)
}

spec fn is_nearest(share: Usd, price: Usd, parts: Int) -> Bool {
  -parts < 2 * (share.units * parts - price.units) <= parts
}

expect Deposit.all.map(it => it.on(19955.50)) == [0, 1995.55, 4988.88, 6651.83, 9977.75]
expect Deposit.all.map(it => it.on(0.05)) == [0, 0.01, 0.01, 0.02, 0.03]
