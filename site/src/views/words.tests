import test_tabs { css, role }
import ../picture/chalk { Chalk }
import ../picture/racks { letter_weight }
import ../picture/titles
import ../reading { letters_shown, open_paused, running_order, scrub_to }

with test_tabs

test "a new announcement starts from the bottom of the hill, and has mishaps of its own" {
  tab = open_paused()
  scrub_to(tab, 120.0)
  tab.type("Announcement", "fried fish")
  expect letters_shown(tab) == "FRIEDFISH" and tab.has_text(css(".clock"), "0:00 /")
  expect running_order(tab)[..2] == ["FRIED FISH", "FIRED FISH"]
  expect running_order(tab).last() == "FRIED FISH"
}

test "words that can't be chalked are explained, and the poster keeps its last ones" {
  tab = open_paused()
  tab.type("Announcement", "")
  expect tab.texts(role(:alert)) == ["Give the band something to carry."]
  tab.paste("Announcement", "Café open")
  expect tab.has_text(role(:alert), "can't chalk “é”") and letters_shown(tab) == "FETEBELOW"
  expect tab.value("Announcement") == "Café open"
  tab.type("Announcement", "Cafe")
  expect tab.count(role(:alert)) == 0 and letters_shown(tab) == "CAFE"
  tab.type("Small print", "x".repeat(49))
  expect tab.texts(role(:alert)) == ["That's 1 character more than will fit."]
}

test "a suggestion fills the field and starts the show" {
  tab = open_paused()
  tab.click("Garden party")
  expect tab.value("Announcement") == "Garden party" and tab.is_visible("Pause")
  expect running_order(tab)[1] == "DANGER PARTY"
}

test "trying a suggestion doesn't lose the announcement" {
  tab = open_paused()
  tab.type("Announcement", "Auntie Merle is 80")
  tab.click("Bake sale")
  tab.click("Put mine back")
  expect tab.value("Announcement") == "Auntie Merle is 80"
    and letters_shown(tab) == "AUNTIEMERLEIS80"
}

test "through any typing and suggestions, the last words typed are there or a press away" {
  set_time_limit(120s)
  tab = open_paused()
  var own: Text = "FETE BELOW"
  for text in ["Jam", "Café", "Pan"] {
    match each(0..3) {
      0 => tab.click(suggestions[text.size % suggestions.size])
      1 => if tab.is_visible("Put mine back") { tab.click("Put mine back") }
      else => {
        tab.type("Announcement", text)
        own = text
      }
    }

    expect tab.is_visible("Put mine back") == (tab.value("Announcement") != own)
  }

  if tab.is_visible("Put mine back") { tab.click("Put mine back") }
  expect tab.value("Announcement") == own
}

test "an announcement that names people has no word picked out, on the slate or in the row" {
  (message, has_jokes) = each(("Pan players", true), ("Emancipation Day", false))
  pale = css(
    "[data-letter] path[stroke='{Chalk.dust.color}'][stroke-width='{letter_weight.to_fixed(0)}']"
  )
  tab = open_paused()
  tab.type("Announcement", message)
  expect running_order(tab).size == 5 and running_order(tab).last() == message.upper_ascii()
  expect tab.count(css("mark")) == if has_jokes { 3 } else { 0 }
  for place in 2..=4 {
    tab.click(css(".running-order li:nth-child({place}) .reading"))
    expect (tab.count(pale) > 0) == has_jokes
  }
}

test "a word that's hidden across a space isn't joined up, on the slate or in the row" {
  tab = open_paused()
  tab.type("Announcement", "Kids picnic")
  stops = running_order(tab)
  expect stops == ["KIDS PICNIC", "SKID PICNIC", "SICK DPINIC", "KIDSIN PCIC", "KIDS PICNIC"]
  for place, stop in stops {
    tab.click(css(".running-order li:nth-child({place + 1}) .reading"))
    expect letters_shown(tab) == stop.replace(" ", "")
  }
}

test "the small print is in the corner on the way up, and on the banner at the top" {
  tab = open_paused()
  tab.type("Small print", "at 9")
  corner = css(
    ".slate path[d='{titles.footnote([:a, :t, :space, :nine])[1].path}'][stroke='{Chalk.yellow.color}']"
  )
  banner = css(".slate path[d='{titles.billing([:a, :t, :space, :nine])[2].path}']")
  expect (tab.count(corner), tab.count(banner)) == (1, 0)
  tab.click(css(".running-order li:last-child .reading"))
  expect (tab.count(corner), tab.count(banner)) == (0, 1)
}
