// Helpers with which page tests open the page, work it and read it back.
import test_tabs { BrowserTab, css, open_tab, wait }
import ./rules/link { Link }

pub fn open_paused(address: Str = "/") -> BrowserTab {
  tab = open_tab(address)
  tab.set_frame_rate(10)
  scrub_to(tab, 0.0)
  tab
}

pub fn open_link(link: Link) -> BrowserTab { open_paused(address: "/{link.text()}") }

pub fn scrub_to(tab: BrowserTab, beat: F64) {
  if tab.is_visible("Pause") { tab.click("Pause") }
  tab.type("Scrub through the show", (beat * 8.0).to_fixed(0))
}

// The letters that are drawn on the slate, from left to right.
pub fn letters_shown(tab: BrowserTab) -> Text {
  count = tab.count(css("[data-letter]"))
  letters = List.filled_by(count, i => {
    letter = css(".world > g:nth-last-child({i + 1})")
    matrix = (tab.attribute(letter, "transform") else "").split(' ').list()
    (
      matrix[4].to_float() else panic("it isn't a matrix"),
      tab.attribute(letter, "data-letter") else "?",
    )
  })

  letters.sorted_by(((x, _)) => x.to_int_clamped()).map(((_, letter)) => letter).join("")
}

pub fn running_order(tab: BrowserTab) -> List<Text> { tab.texts(css(".running-order .reading")) }

pub fn misspellings(tab: BrowserTab) -> List<Text> {
  all = running_order(tab)
  all[1..all.size - 1]
}

pub fn picked(tab: BrowserTab) -> List<Text> { tab.texts(css(".running-order mark")) }

// What each mishap is marked with, if anything.
pub fn badges(tab: BrowserTab) -> List<Text> {
  List.filled_by(
    misspellings(tab).size,
    i => tab.texts(css(".running-order li:nth-child({i + 2}) .badge")).join(""),
  )
}

pub fn clock(tab: BrowserTab) -> Text { tab.texts(css(".clock"))[0] }

pub fn settled_address(tab: BrowserTab) -> Text {
  wait(1s)
  tab.address()
}

// Presses Copy a link, and opens that link in a new tab.
pub fn open_copied_link(tab: BrowserTab) -> BrowserTab {
  tab.click("Copy a link")
  query = (tab.copied() else "").cut('?').1 else panic("the link has no query")
  open_paused(address: "/?{query}")
}

// `cause` is as the row names it, such as "gravity".
pub fn write_line(tab: BrowserTab, cause: Str, line: Str) {
  tab.click("Set the line for {cause}")
  tab.type("Write your own", line)
  tab.click("Use this line")
}

pub fn write_for_the_dog(tab: BrowserTab, line: Str) { write_line(tab, "sleeping dog 1", line) }
