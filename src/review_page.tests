// What scenes press and read on the Review screen, and in Return's dialog.
import test_tabs { BrowserTab, css }
import server/scenarios { wait }

pub const changed_since_opened =
  "That wasn't saved, because this has changed since you opened it. Please check it and try again."

// This waits long enough that the next press isn't taken for half of a double one.
pub fn press(tab: BrowserTab, button: Str) {
  tab.click(button)
  wait(1s)
}

// Opens Return's dialog and types a reason, which leaves "Return it" to be pressed.
pub fn begin_return(tab: BrowserTab, button: Str, reason: Str) {
  tab.click(button)
  expect tab.is_focused("What's wrong with it?")
  tab.type("What's wrong with it?", reason)
}

// Presses Accept all, and returns the question's heading and then its other lines.
pub fn ask(tab: BrowserTab) -> List<Text> {
  tab.click("Accept all")
  tab.texts(css("dialog :is(h2, li, p, strong)"))
}

pub fn forecast_on(tab: BrowserTab) -> List<Text> { tab.texts(css(".forecast :is(p, li, strong)")) }

// `place` is "article" for the cards, or "dialog" for Accept all's question.
pub fn same_day_warnings(tab: BrowserTab, place: Str) -> List<Text> {
  tab.texts(css("{place} .forecast.amber p")).filter(it => it.contains("is taken to include"))
}
