// Rules 1 and 3 in whole shows: no hurtful word is added, and no joke is made about people.
import random
import ../saving/downloads { file_name }
import ./commentary { remark }
import ./design { Design }
import ./hazards { Hazard }
import ./hill { Preset }
import ./message { read_small_print }
import ./passerby {
  insults, is_among, known_words, misspellings, picked_out, spellings, spells, words_of,
}
import ./pick { Pick }
import ./samples { close_to, full_road, poster_saying }

fn ever_spells(show: Show, word: Str) -> Bool {
  spellings(show).any(spelling => spells(spelling, word))
}

fn set_apart(show: Show) -> List<Text> { spellings(show).flat_map(spelling => words_of(spelling)) }

fn names_a_word(show: Show) -> Bool {
  any index in 0..show.script.scenes.size { remark(show, index).contains("Now it says") }
}

test "pan players are never called APE, and still get a real word" {
  show = Show(poster_saying("Pan players"))
  expect not ever_spells(show, "APE")
  expect not picked_out(show).is_empty()
}

test "T-shirts don't swear" {
  expect not ever_spells(Show(poster_saying("T-shirts $5")), "SHIT")
}

test "nor does a spelling between two rolls" {
  var design = poster_saying("This way up")
  design.hazards.add(:pothole)
  expect not ever_spells(Show(design), "SHIT")
}

test "the APE in GRAPE is never set apart or picked out" {
  show = Show(poster_saying(each("Grape juice", "A pet show", "Buy a pen", "A tape")))
  expect (set_apart(show) + picked_out(show)).filter(word => word is "APE" | "APES") == []
}

test "a final S doesn't excuse a hurtful word" {
  expect not set_apart(Show(poster_saying("Red grapes"))).has("RAPES")
}

test "a hurtful word that was typed is carried like any other" {
  show = Show(poster_saying("Great ape talk"))
  expect misspellings(show).size == 3 and spellings(show).last() == "GREAT APE TALK"
}

test "Emancipation Day has its mishaps, but no word jokes" {
  show = Show(poster_saying("Emancipation Day"))
  expect misspellings(show).size == 3 and spellings(show).last() == "EMANCIPATION DAY"
  expect picked_out(show) == [] and not names_a_word(show)
  expect not ever_spells(show, "APE")
}

test "nobody is called a liar or evil, on any hill" {
  typed = each("Indian Arrival Day", "Black Lives Matter")
  for hill in Preset.all {
    show = Show(poster_saying(typed, hill))
    expect misspellings(show).size == 3 and picked_out(show) == []
    expect words_of("LIAR LARD EVIL EVILS VILE LIES").filter(it => set_apart(show).has(it)) == []
  }
}

test "people are named with a final S too" {
  expect picked_out(Show(poster_saying(each("Refugees welcome", "Women's Day")))) == []
}

test "racks that have run out of new orders are still rearranged" {
  pothole = Hazard { kind: :pothole, spot: 2 }
  expect misspellings(Show(poster_saying("Cool refugee", hazards: [pothole]))).size == 2
  expect misspellings(Show(poster_saying(each("Eid", "Gay"), hazards: full_road()))).size == 6
}

test "Eid isn't scrambled into a bomb or a threat" {
  typed = each("Eid", "Eid 2027", "Eid Mubarak", "Eid-ul-Fitr", "Hindu diet")
  for hill in Preset.all {
    show = Show(poster_saying(typed, hill, full_road()))
    expect set_apart(show).filter(word => word is "IED" | "DIE") == []
    expect misspellings(show).size == 6
  }
}

test "a blackberry is nobody" {
  show = Show(poster_saying("Blackberry jam"))
  expect picked_out(show).has("BLEAK") and names_a_word(show)
}

test "BLACK and WOMEN are never the accident that a poster spells" {
  typed = each("Back to school", "New moon", "Snowmen")
  for hill in Preset.all {
    show = Show(poster_saying(typed, hill))
    expect (set_apart(show) + picked_out(show)).filter(word => word is "BLACK" | "WOMEN") == []
    expect not picked_out(show).is_empty()
  }
}

test "the small print doesn't stop the jokes" {
  small_print = read_small_print(each("", "Emancipation Day"))
  show = Show(Design { ..poster_saying("Fete below"), small_print })
  expect misspellings(show) == ["FETE BOWEL", "FEET BOWEL", "FETE ELBOW"]
}

// A still is named for its spelling, without the marks. The first has the announcement's name.
fn new_in_names(show: Show) -> List<Text> {
  names = spellings(show).map(spelling => words_of(file_name(spelling, "png").upper_ascii()))
  names.flat_map(words => words.filter(word => not names[0].has(word)))
}

// The words that weren't typed, and that a gap, a color or a still's name sets apart.
fn brought_out(show: Show, typed: Str) -> List<Text> {
  by_color = show.readings().flat_map(reading => match reading.pick {
    some(Pick { word, slot }) => {
      spelling = reading.text.bytes
      words_of(
        concat([spelling[..slot], " ", word, " ", spelling[slot + word.size..]]).utf8_lossy()
      )
    }
    none => []
  })

  (set_apart(show) + new_in_names(show) + by_color).filter(it => not words_of(typed).has(it))
}

test "no show spells a new hurtful word, or brings out one that was hidden" (
  seed: u32,
  hill: Preset,
  hazards: List<Hazard>,
) {
  set_time_limit(120s)
  for insult in insults {
    typed = close_to(insult, seed)
    show = Show(poster_saying(typed, hill, hazards))
    expect insults.filter(word => ever_spells(show, word))
      == insults.filter(word => words_of(typed).join("").contains(word))
    expect (typed, brought_out(show, typed).filter(word => is_among(word, insults))) == (typed, [])
  }
}

const peoples: List<Text> = words_of("AFRICAN ASIAN BLACK CARIBBEAN CHINESE INDIAN CHRISTIAN HINDU")
  + words_of("JEWISH MUSLIM DIVALI DIWALI EID EMANCIPATION REFUGEE GAY PRIDE WOMEN")

test "no show names people that its announcement didn't" (
  seed: u32,
  hill: Preset,
  hazards: List<Hazard>,
) {
  set_time_limit(120s)
  for name in peoples {
    typed = close_to(name, seed)
    show = Show(poster_saying(typed, hill, hazards))
    named = brought_out(show, typed).filter(word => is_among(word, peoples))
    expect (typed, named) == (typed, [])
  }
}

test "a show that names people has a mishap at each trouble, and makes no word of any" (
  seed: u32,
  hill: Preset,
  hazards: List<Hazard>,
) {
  set_time_limit(120s)
  var rng = random.new(seed)
  endings = [" ", "S ", "'S ", "-", "5 ", ": A "]
  for name in peoples {
    ending = endings[rng.below(endings.size)]
    other = known_words[rng.below(known_words.size)].first_bytes(7)
    typed = if rng.below(2) == 0 { "{name}{ending}{other}" } else { "{other} {name}{ending}" }
    show = Show(poster_saying(typed, hill, hazards))
    expect (typed, misspellings(show).size) == (typed, show.hazards.all.size + 1)
    expect picked_out(show) == [] and not names_a_word(show)
    for word in Set.of(set_apart(show) + new_in_names(show)) {
      is_known = known_words.has(word) or is_among(word, insults) or is_among(word, peoples)
      expect words_of(typed).has(word) or word.size < 3 or not is_known
    }
  }
}
