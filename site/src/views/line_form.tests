import test_tabs { BrowserTab, css, open_blank_tab, role }
import ../picture/chalk { Chalk }
import ../picture/titles
import ../reading {
  badges, clock, letters_shown, misspellings, open_copied_link, open_paused, picked,
  settled_address, write_for_the_dog, write_line,
}

with test_tabs

const dog: Str = "Set the line for sleeping dog 1"
const field: Str = "Write your own"

fn with_beef_towel() -> BrowserTab {
  tab = open_paused()
  write_for_the_dog(tab, "beef  towel")
  tab
}

fn pale_letters(tab: BrowserTab) -> Text {
  "ABCDEFGHIJKLMNOPQRSTUVWXYZ".chars.list()
    .map(c => {
      pale = css("[data-letter={c}] path[stroke='{Chalk.dust.color}'][stroke-width='14']")
      "{c}".repeat(tab.count(pale))
    })
    .join("")
}

fn is_in_the_sky(tab: BrowserTab, remark: Str) -> Bool {
  tab.count(css(".slate path[d='{titles.remark(remark)[0].path}']")) > 0
}

test "a line that's written is on the slate, with its longest new word picked out and named" {
  tab = with_beef_towel()
  expect misspellings(tab) == ["FETE BOWEL", "BEEF TOWEL", "FETE ELBOW"]
  expect picked(tab) == ["BOWEL", "TOWEL", "ELBOW"] and badges(tab) == ["", "Mine", ""]
  expect letters_shown(tab) == "BEEFTOWEL" and pale_letters(tab) == "BEEF"
  expect is_in_the_sky(tab, "Now it says TOWEL. Good arrangement, though.")
}

test "another word can be picked, or none, and a reload and a copied link keep it" {
  (choice, words) = each(("BEEF", "BOWEL BEEF ELBOW"), ("No word", "BOWEL ELBOW"))
  tab = with_beef_towel()
  tab.click(dog)
  expect tab.texts(css(".picks button")) == ["BEEF", "TOWEL", "No word"]
  tab.click(choice)
  tab.click("Use this line")
  copied = open_copied_link(tab)
  tab.reload()
  for it in [tab, copied] {
    expect misspellings(it)[1] == "BEEF TOWEL" and picked(it).join(" ") == words
  }
}

test "a link that's cut short or altered opens the first poster, and says so" {
  address = settled_address(with_beef_towel())
  damaged = each(
    "{address.cut_text("&lines").0}",
    "{address.cut_text("4_BEEF").0}",
    "{address.cut_text("WEL_").0}",
    "{address.cut_text("_TOWEL_").0}",
    "{address.cut_text("0&end").0}",
    address.replace("TOWEL", "TOWELS"),
  )
  tab = open_paused(address: damaged)
  expect misspellings(tab) == ["FETE BOWEL", "FEET BOWEL", "FETE ELBOW"]
  expect tab.has_text(css(".toasts"), "lost a wheel")
}

test "the line follows the dog, goes with it, and comes back with it" {
  tab = with_beef_towel()
  tab.type("Move sleeping dog 1", "8")
  expect misspellings(tab) == ["FETE BOWEL", "FEET BOWEL", "BEEF TOWEL"]
  tab.click("Undo")
  tab.click("Lady Young")
  expect misspellings(tab) == ["BEEF TOWEL", "FEET BOWEL", "FETE ELBOW"]
  tab.click("Remove sleeping dog 1")
  expect badges(tab) == ["", ""] and not settled_address(tab).contains("BEEF")
  tab.click("Undo")
  expect misspellings(tab) == ["BEEF TOWEL", "FEET BOWEL", "FETE ELBOW"]
}

test "a line is set aside while it doesn't fit the announcement" {
  tab = with_beef_towel()
  address = settled_address(tab)
  tab.type("Announcement", "Fete below!")
  expect badges(tab) == ["", "Mine is set aside", ""] and tab.is_enabled("Animated poster")
  expect not settled_address(tab).contains("BEEF")
  tab.click(dog)
  expect tab.has_text(css("dialog .warning"), "set aside") and tab.value(field) == "BEEF TOWEL"
  expect tab.texts(css("#tally small")) == ["Left over: !"]
  tab.click("Close")
  tab.type("Announcement", "Fete below")
  expect misspellings(tab)[1] == "BEEF TOWEL" and settled_address(tab) == address
}

test "a picked word gives way while the announcement has it, and then comes back" {
  tab = with_beef_towel()
  tab.type("Announcement", "Towel feeb")
  expect misspellings(tab)[1] == "BEEF TOWEL" and badges(tab) == ["", "Mine", ""]
  expect picked(tab)[1] == "BEEF" and settled_address(tab).contains("&lines=4_BEEF%20TOWEL_BEEF_0&")
  tab.type("Announcement", "Fete below")
  expect misspellings(tab)[1] == "BEEF TOWEL" and picked(tab)[1] == "TOWEL"
  expect clock(tab) == "0:00 / 1:30"
}

test "a line takes a long way round if its words each hide a hurtful one" {
  set_time_limit(120s)
  tab = open_paused()
  tab.type("Announcement", "Cocktail night")
  expect clock(tab) == "0:00 / 1:33"
  write_line(tab, "gravity", "night cocktail")
  expect misspellings(tab) == ["NIGHT COCKTAIL", "CCLOTKAI NIGHT", "CCOATKIL NIGHT"]
  expect picked(tab) == ["CLOT", "COAT"] and clock(tab) == "0:41 / 2:05"
}

test "a line that's set aside isn't repeated if it has become hurtful" {
  tab = open_paused()
  tab.type("Announcement", "Ape soup")
  write_for_the_dog(tab, "soup ape")
  tab.type("Announcement", each("Pea soup", "Jam"))
  tab.click(dog)
  expect tab.has_text(css("dialog .warning"), "set aside")
  expect tab.value(field) == "" and not tab.screen().contains("APE")
}

test "the letters are counted as a line is typed, and one that doesn't fit changes nothing" {
  (line, tally, why) = each(
    ("beef towe", "Left over: L", "exactly the announcement's letters"),
    ("beef towels", "The band hasn't got: S", "exactly the announcement's letters"),
    ("flowé", "Left over: B · E ×3 · T / The band hasn't got: é", "exactly"),
    ("bee ft owel", "Nothing is left over.", "1 space more"),
    ("fete below", "Nothing is left over.", "no misspelling"),
  )
  tab = open_paused()
  tab.click(dog)
  tab.type(field, line)
  expect tab.texts(css("#tally small")).join(" / ") == tally
  tab.click("Use this line")
  expect tab.has_text(role(:alert), why)
  tab.click("Close")
  expect misspellings(tab) == ["FETE BOWEL", "FEET BOWEL", "FETE ELBOW"] and tab.is_disabled("Undo")
}

test "a line with no new word has none picked out" {
  tab = open_paused()
  write_for_the_dog(tab, "below fete")
  expect misspellings(tab)[1] == "BELOW FETE" and picked(tab) == ["BOWEL", "ELBOW"]
  expect pale_letters(tab) == ""
}

test "a refusal says why, without repeating the word" {
  (typed, line, word, why) = each(
    ("Pea soup", "ape soup", "APE", "hurtful word"),
    ("New moon", "women on", "WOMEN", "name people"),
    ("Disco on Friday", "sidco on friday", "SIDCO", "hurtful word"),
    ("Pakistan day", "pakiad nasty", "PAKIAD", "hurtful word"),
  )
  tab = open_paused()
  tab.type("Announcement", typed)
  write_for_the_dog(tab, line)
  expect tab.has_text(role(:alert), why) and not tab.has_text(css("dialog"), word)
  tab.click("Close")
  expect badges(tab) == ["", "", ""]
}

test "a line can be written with just the keyboard, which then goes back to the row" {
  tab = open_paused()
  tab.press_in(dog, "enter")
  for _ in 0..8 { tab.press("tab") }
  expect tab.is_focused(field)
  tab.type(field, "beef towel")
  tab.press("enter")
  expect misspellings(tab)[1] == "BEEF TOWEL" and tab.is_focused(dog)
}

test "the widest line can be written on a phone" {
  tab = open_blank_tab()
  tab.add_touch_screen()
  tab.set_reduced_motion(true)
  tab.resize(360, 740)
  tab.visit("/")
  tab.type("Announcement", "")
  tab.paste("Announcement", "WM".repeat(12))
  tab.tap(dog)
  tab.paste(field, "MW".repeat(12))
  expect not tab.overflows_horizontally(css("dialog"))
  tab.tap("Use this line")
  expect misspellings(tab)[1] == "MW".repeat(12) and not tab.overflows_horizontally(css("html"))
}
