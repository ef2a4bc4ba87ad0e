// Helpers with which page tests read the poster back.
import test_tabs { BrowserTab, css, open_tab }

pub fn open_paused(address: Str = "/") -> BrowserTab {
  tab = open_tab(address)
  tab.set_frame_rate(10)
  scrub_to(tab, 0.0)
  tab
}

pub fn scrub_to(tab: BrowserTab, beat: F64) {
  if tab.is_visible("Pause") { tab.click("Pause") }
  tab.type("Scrub through the show", (beat * 8.0).to_fixed(0))
}

// The letters that are drawn on the slate, from left to right.
pub fn letters_shown(tab: BrowserTab) -> Text {
  count = tab.count(css("[data-letter]"))
  letters = List.filled_by(count, i => {
    letter = css(".world > g:nth-last-child({i + 1})")
    matrix = (tab.attribute(letter, "transform") else "").split(' ').list()
    (
      matrix[4].to_float() else panic("it isn't a matrix"),
      tab.attribute(letter, "data-letter") else "?",
    )
  })

  letters.sorted_by(((x, _)) => x.to_int_clamped()).map(((_, letter)) => letter).join("")
}

pub fn running_order(tab: BrowserTab) -> List<Text> { tab.texts(css(".running-order .reading")) }
