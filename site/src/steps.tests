// Steps and questions that the page tests share.
import test_tabs { BrowserTab, css }

// Taps a hand, and then each of these things.
pub fn left(tab: BrowserTab, things: [Str]) { touch(tab, "Left glove", things) }

pub fn right(tab: BrowserTab, things: [Str]) { touch(tab, "Right glove", things) }

fn touch(tab: BrowserTab, glove: Str, things: [Str]) {
  tab.click(glove)
  for thing in things { tab.click(thing) }
}

pub fn glove_states(tab: BrowserTab) -> List<Text> { tab.texts(css(".glove .state")) }

pub fn contaminated(tab: BrowserTab) -> List<Text> { tab.texts(css(".thing[data-load] .name")) }

// The cleanings that were needed, done in time and missed.
pub fn figures(tab: BrowserTab) -> List<Text> { tab.texts(css(".figures dd")) }

// The pad's log, from the oldest step.
pub fn logged(tab: BrowserTab) -> List<Text> { tab.texts(css(".log .act")).reversed() }
