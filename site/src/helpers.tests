import test_tabs { BrowserTab, css, wait }

// Presses each button in turn, and lets the page reply.
pub fn play(tab: BrowserTab, labels: [Str]) {
  for label in labels {
    tab.click(css(".move .name", text: label))
    wait(1100ms)
  }
}

pub fn text_of(tab: BrowserTab, selector: Str) -> Text { tab.texts(css(selector)).join(" | ") }
