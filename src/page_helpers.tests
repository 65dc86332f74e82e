// What the scenes share for pressing and reading a page.
import test_tabs { BrowserTab, css }

// ## Choosing and signing

pub fn sign(tab: BrowserTab) {
  tab.click("Review and accept")
  tab.type("Type your name to sign", "Ann Lee")
  tab.click("Accept and sign")
}

pub fn total(tab: BrowserTab) -> Text { tab.texts(css(".total .number")).join(" ") }

// ## Payments

pub fn figures(tab: BrowserTab) -> List<Text> { tab.texts(css(".dues dd")) }
pub fn amounts(tab: BrowserTab) -> List<Text> { tab.texts(css(".payments tbody .numeric")) }

pub fn record(tab: BrowserTab, direction: Str, amount: Str, note: Str = "") {
  tab.click("Record a {direction}")
  tab.type("Amount", amount)
  tab.type("Note (optional)", note)
  tab.click("Record it")
}

pub fn void(tab: BrowserTab, position: Int, reason: Str) {
  tab.click("Void entry {position}")
  tab.type("Reason", reason)
  tab.click("Void it")
}
