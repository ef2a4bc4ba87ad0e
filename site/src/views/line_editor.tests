import test_tabs { css, role }
import ../reading { badges, letters_shown, misspellings, open_paused, picked, settled_address }

with test_tabs

test "the row names each mishap's cause, even where a rack is only put back" {
  tab = open_paused()
  expect tab.texts(css(".cause")) == ["Gravity", "Sleeping dog", "Doubles cart"]
  tab.click("Lady Young")
  tab.type("Announcement", "O")
  expect tab.texts(css(".cause")) == ["Sleeping dog", "Doubles cart", "Gravity"]
  tab.click("Set the line for gravity")
  expect tab.is_visible("The band can't think of any others.")
  tab.click("Keep this line")
  expect tab.has_text(role(:alert), "no misspelling")
}

test "an offer replaces one misspelling, and handing it back leaves no trace" {
  tab = open_paused()
  tab.type("Announcement", "It's a girl!")
  expect misspellings(tab) == ["IT'S LIAR G!", "IT' SAG IRL!", "IT' GAS IRL!"]
  (address, length) = (settled_address(tab), tab.attribute("Scrub through the show", "max"))
  tab.click("Set the line for gravity")
  expect tab.texts(css(".offers button")).size == 6 and tab.texts(css(".offers mark"))[0] == "GIRLS"
  tab.click("AT' I GIRLS!")
  expect misspellings(tab) == ["AT' I GIRLS!", "IT' SAG IRL!", "IT' GAS IRL!"]
  expect picked(tab) == ["GIRLS", "SAG", "GAS"] and badges(tab) == ["Mine", "", ""]
  expect letters_shown(tab) == "AT'IGIRLS!" and settled_address(tab) != address

  tab.click("Set the line for gravity")
  tab.click("Hand it back to the page")
  expect picked(tab) == ["LIAR", "SAG", "GAS"] and badges(tab) == ["", "", ""]
  expect settled_address(tab) == address
    and tab.attribute("Scrub through the show", "max") == length
}

test "Undo covers setting a line and handing it back, and shows the mishap" {
  tab = open_paused()
  for choice in ["BEEF TOWEL", "Hand it back to the page"] {
    tab.click("Set the line for gravity")
    tab.click(choice)
  }

  tab.click("Undo")
  expect misspellings(tab)[0] == "BEEF TOWEL" and letters_shown(tab) == "BEEFTOWEL"
  tab.click("Undo")
  expect misspellings(tab)[0] == "FETE BOWEL" and tab.is_disabled("Undo")
}

test "each mishap's first offer is real words, and a line that's kept is said on every hill" {
  tab = open_paused()
  tab.type("Announcement", "Talent show")
  expect misspellings(tab) == ["STALE NTHOW", "STEAL NTHOW", "LATE NTSHOW"]
  for name in ["gravity", "sleeping dog 1", "doubles cart 2"] {
    tab.click("Set the line for {name}")
    expect tab.texts(css(".offers button"))[0] == "STOLEN WHAT"
    tab.click(if name == "gravity" { "Keep this line" } else { "Close" })
  }

  for hill in ["Savannah", "Lady Young", "Paramin", "Laventille"] {
    tab.click(hill)
    place = tab.texts(css(".cause button")).find("Gravity") else panic("there's always gravity")
    expect misspellings(tab)[place] == "STALE NTHOW" and picked(tab)[place] == "STALE"
  }
}

test "an announcement that names people offers no lines and takes none, and says why" {
  tab = open_paused()
  tab.type("Announcement", "Happy Diwali")
  tab.click("Set the line for gravity")
  expect tab.has_text(css("dialog"), "This announcement names people, so it takes no lines.")
  expect tab.count(css("dialog button, dialog input")) == 1 and tab.is_visible("Close")
}
