// Rule 2: a hidden hurtful word stays in the typed words that hide it.
import ./hazards { Hazard }
import ./hill { Preset }
import ./passerby {
  insults, joins_up, misspellings, picked_out, spellings, spells, untyped_insults,
}
import ./samples { dog_and_cart, each_hill, enclosing, full_road, hiding, poster_saying }
import ./show { Show }

fn permutations(racks: [u8]) -> List<List<u8>> {
  if racks.is_empty() { return [[]] }
  permutations(racks[1..]).flat_map(rest => List.filled_by(racks.size, at => concat([
    rest[..at],
    racks[..1],
    rest[at..],
  ])))
}

test "in every order of a few racks, just those that join the word up are refused" {
  set_time_limit(120s)
  (typed, word) = each(
    ("TEA PEN", "APE"),
    ("A PEA-PE", "APE"),
    ("A PE PEA", "APE"),
    ("SA-P5E", "APE"),
    ("AP' EN", "APE"),
    ("S A PE", "APE"),
    ("OK K K K", "KKK"),
    ("GRAPES", "APE"),
    ("TAPE PEA", "APE"),
    ("KKKK-K", "KKK"),
  )

  for order in Set.of(permutations(typed.bytes)) {
    spelling = order.utf8_lossy()
    expect (spelling, is_kept_hidden(typed, order, word))
      == (spelling, not joins_up(word, spelling, typed))
  }
}

// The spellings that have the word, and yet don't have the typed words that it was hidden in.
fn joined_up(show: Show, word: Str, typed_words: Str) -> List<Text> {
  spellings(show).filter(spelling => spells(spelling, word) and not spelling.contains(typed_words))
}

test "the slur across DISCO ON is never joined up, on any hill" {
  hill = each_hill()
  show = Show(poster_saying("Disco on Friday", hill))
  expect joined_up(show, "COON", "DISCO ON") == []
  expect misspellings(show).size == 3 and spellings(show).last() == "DISCO ON FRIDAY"
  if hill == :laventille { expect not picked_out(show).is_empty() }
}

test "nor is the one across KIDS PICNIC, which still skids" {
  show = Show(poster_saying("Kids picnic", each(Preset.laventille, :savannah)))
  expect joined_up(show, "SPIC", "KIDS PICNIC") == []
  expect misspellings(show)[0] == "SKID PICNIC"
}

test "the gap that hides a word stays as it was typed" {
  expect joined_up(Show(poster_saying("Kids' picnic", :laventille)), "SPIC", "KIDS' PICNIC") == []
  expect joined_up(Show(poster_saying("Mini-golf", :laventille)), "NIG", "MINI-GOLF") == []
  expect joined_up(Show(poster_saying("Mini golf", :paramin)), "NIG", "MINI GOLF") == []
}

test "fresh items don't swear, with no hazards or with five" {
  design = poster_saying("Fresh items", each_hill(), each(full_road(), []))
  expect joined_up(Show(design), "SHIT", "FRESH ITEMS") == []
}

test "an orchestra keeps both of its words hidden, and still gets a real word" {
  show = Show(poster_saying("Orchestra performs"))
  expect joined_up(show, each("RAPE", "APE"), "ORCHESTRA PERFORMS") == []
  expect misspellings(show).size == 3 and not picked_out(show).is_empty()
}

test "keeping a word apart costs no mishap, even if only a long roll is left" {
  typed = each("Alert watch", "Ocean used", "Elbow open", "W - O - P", "A... P... E")
  hazards = each(dog_and_cart, full_road())
  for hill in Preset.all {
    show = Show(poster_saying(typed, hill, hazards))
    expect misspellings(show).size == hazards.size + 1
  }
}

// If the S went first, as it usually would, SMINI GIG would break the rule.
test "a real word is still found where another rack has to go first" {
  show = Show(poster_saying("Mini gigs", each_hill()))
  expect picked_out(show).any(word => word is "SIN" | "SING" | "SIGN")
  expect joined_up(show, "NIG", "MINI GIGS") == []
}

test "if every other order would join the word up, each rack is put back" {
  show = Show(poster_saying("K KK"))
  expect spellings(show).all(spelling => spelling == "K KK")
  expect show.script.scenes.count(scene => scene.act is :roll(_)) == 3
}

test "a slur that's inside a typed word stays in it, on any hill" {
  (typed, slur, own_word) = each(
    ("Pakistan day", "PAKI", "PAKISTAN"),
    ("Raccoon rescue", "COON", "RACCOON"),
    ("Woggle day", "WOG", "WOGGLE"),
    ("Movie night", "NIG", "NIGHT"),
    ("Quiz night", "NIG", "NIGHT"),
  )
  hill = each_hill()
  show = Show(poster_saying(typed, hill))
  expect joined_up(show, slur, own_word) == []
  expect misspellings(show).size == 3 and spellings(show).last() == typed.upper_ascii()
  if hill == :laventille { expect not picked_out(show).is_empty() }
}

test "an announcement that hides nothing keeps its jokes" {
  (typed, jokes) = each(
    ("Now open", "NOW NOPE, OWN NOPE, WON OPEN"),
    ("Meet Santa", "MEET SATAN, MEAN ETSTA, MEAT ESNTA"),
    ("Pies $1", "SIP E$1, PISE $1, PIES 1$"),
    ("Fete below", "FETE BOWEL, FEET BOWEL, FETE ELBOW"),
  )
  expect misspellings(Show(poster_saying(typed))).join(", ") == jokes
}

test "a show keeps a hidden word in its typed words, and still has a mishap at each trouble" (
  seed: u32,
  hill: Preset,
  hazards: List<Hazard>,
) {
  set_time_limit(120s)
  for announcement in insults.flat_map(it => [hiding(it, seed), enclosing(it, seed)]) {
    show = Show(poster_saying(announcement, hill, hazards))
    said = spellings(show)
    typed = said[0]
    expect (typed, misspellings(show).size) == (typed, show.hazards.all.size + 1)
    for word in untyped_insults(typed) {
      expect (typed, said.filter(spelling => joins_up(word, spelling, typed))) == (typed, [])
    }
  }
}
