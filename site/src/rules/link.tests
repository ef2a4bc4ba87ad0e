import ./jokes { as_shown }
import ./samples { everyday_design, poster_saying, with_line }
import ./sensitive { names_people }
import ./show { Show }

// The design that comes back once the link has been written out and read again.
fn received(link: Link) -> Design? { Link(link.text()).design() }

// A link to the design, with one part altered.
fn altered(design: Design, name: Str, value: Str) -> Link {
  var link = link_to(design)
  match link.parts.find_where(part => is_named(part, name)) {
    some(index) => link.parts[index] = part_for(name, value)
    none => link.set_sealed(name, value)
  }

  link
}

test "a link gives back its design" (placed: List<Hazard>, preset: hill.Preset) {
  sent = poster_saying("Fete below", preset, placed.map(it => Hazard { ..it, joke: none }))
  expect received(link_to(sent)) == sent
}

test "a damaged link is refused" {
  expect received(altered(first_design(), "hill", "200-300")) is none
  expect received(altered(first_design(), "road", each("dog.9", "cat.1", "dog"))) is none
  expect received(altered(first_design(), "say", each("", "<b>"))) is none
}

test "a link gives back its lines and their picked words" (seed: u32) {
  set_time_limit(120s)
  var sent = everyday_design(seed)
  show = Show(sent)
  for it in show.punchlines {
    reading = show.reading_at(it.scene)
    if reading.text == spell(sent.message) { continue }
    sent.set_joke(it.owner, as_shown(reading.text.bytes, reading.pick))
  }

  takes_lines = not names_people(spelling_of(sent.message))
  expect received(link_to(sent)) == if takes_lines { sent } else { everyday_design(seed) }
}

test "a line is known by its hazard's spot, and one that's set aside is left out" {
  design = with_line(with_line(first_design(), :hazard(0), "beef towel"), :gravity, "below fete")
  expect link_to(with_line(design, :hazard(1), "beef towels")).get("lines")
    == "gravity_BELOW FETE~4_BEEF TOWEL_TOWEL_5"
}

test "a link is refused if a line is garbled, or has no mishap to itself" {
  lines = each(
    "4",
    "4_",
    "4_BEEF TOWELS",
    "4_BEEF  TOWEL",
    "4_FETE BELOW",
    "4_BEEF TOWEL_BEEF",
    "4_BEEF TOWEL_BEEF_1",
    "4_BEEF TOWEL_BEEF_-1",
    "4_BEEF TOWEL_BEEF_72057594037927936",
    "5_BEEF TOWEL",
    "4_BEEF TOWEL~4_BELOW FETE",
    "4_BEEF TOWEL~",
  )
  expect received(altered(first_design(), "lines", lines)) is none
  expect received(altered(first_design(), "lines", "4_BEEF TOWEL_BEEF_0")) is not none
}

test "what the poster won't say doesn't get in by a link" {
  (typed, line) = each(
    ("Pea soup", "APE SOUP"),
    ("New moon", "WOMEN ON"),
    ("Disco on Friday", "SIDCO ON FRIDAY"),
    ("Happy Diwali", "DIWALI HAPPY"),
    ("Raccoons", "SCARCOON_SCAR_0"),
    ("Snowmen", "SWOMENN_WOMEN_1"),
    ("Pakistan day", "PAKIAD NASTY"),
  )
  expect received(altered(poster_saying(typed), "lines", "gravity_{line}")) is none
}

test "the limit of a minute is added to an address, and taken out again without a trace" {
  (plain, limited) = each(
    ("/", "/?minute=1&end=1"),
    ("/fete/?from=news#slate", "/fete/?from=news&minute=1&end=1#slate"),
    ("?say=A&road=&hill=1-2", "?say=A&road=&minute=1&hill=1-2&end=1"),
    ("?say=NO&lines=4_ON&hill=1-2&end=1", "?say=NO&lines=4_ON&minute=1&hill=1-2&end=1"),
  )
  for address in [plain, limited] {
    expect Link(address).with_limit(true).text() == limited
    expect Link(address).with_limit(false).text() == plain
  }
}

test "a link with a line or the limit is refused wherever it's cut, once it has an announcement" {
  set_time_limit(120s)
  lined = link_to(with_line(first_design(), :hazard(0), "beef towel"))
  address = each(lined, lined.with_limit(true), link_to(first_design()).with_limit(true)).text()
  expect Link(address).design() is not none
  for size in "?say".size..address.size {
    link = Link(address.first_bytes(size))
    expect link.design() is none and not link.is_limited()
  }
}
