// How figures are written.
import locale
import ../../share/money { Usd }
import ../../share/offer { Line }
import ../../share/status { Status }
import ../../share/words { isolated }

pub fn usd(amount: Usd) -> Text { locale.money(amount, "USD") }

// A difference, which always has its sign.
pub fn signed(amount: Usd) -> Text {
  if amount < 0 { "−{usd(-amount)}" } else if amount > 0 { "+{usd(amount)}" } else { usd(amount) }
}

// A balance, which is a credit if it's below zero.
pub fn owed(balance: Usd) -> Text {
  if balance < 0 { "{usd(-balance)} credit" } else { usd(balance) }
}

// Such as "24 squares × $110.00".
pub fn workings(line: Line) -> Text {
  unit: Text = if line.unit.is_blank() { "" } else { " {isolated(line.unit)}" }
  "{locale.number(line.quantity)}{unit} × {usd(line.unit_price)}"
}

// What's said under a line's name.
pub fn particulars(line: Line) -> List<Text> {
  var notes = List<Text>()
  if not line.detail.is_blank() { notes.push(Text(line.detail)) }
  if not line.is_lump_sum() { notes.push(workings(line)) }
  notes
}

// Profit as a share of the price, such as "35%".
pub fn margin(profit: Usd, price: Usd) -> Text {
  if price == 0 { "n/a" } else { locale.percent(F64(profit.units) / F64(price.units)) }
}

// Joins the parts that aren't blank, and keeps each from reordering the others.
pub fn dotted(parts: [Text]) -> Text {
  parts.filter(it => not it.is_blank()).map(it => isolated(it)).join(" · ")
}

pub view StatusBadge(status: Status) { <span class="badge {status.tone}">{status.label}</span> }

pub view StartedBadge() { " " <span class="badge hue-1 started">"Started"</span> }
