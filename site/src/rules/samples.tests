// Announcements, designs and shows for other tests to use.
import random
import ./alphabet { Glyph, spell, spelling_of }
import ./design { Design, Owner, first_design }
import ./hazards { Hazard, Hazards, Kind }
import ./hill { Preset, Sketch, post_count }
import ./jokes { as_written }
import ./lexicon { vocabulary }
import ./message { max_racks, read_message, read_small_print }
import ./passerby { insults }
import ./show { Show }

// The first poster with another announcement, and any other hill or hazards that are given.
pub fn poster_saying(
  message: Str,
  hill: Preset = :laventille,
  hazards: [Hazard] = dog_and_cart,
) -> Design {
  poster_on(hill.sketch(), message, hazards)
}

// The same, on a hill that's drawn.
pub fn poster_on(sketch: Sketch, message: Str, hazards: [Hazard] = dog_and_cart) -> Design {
  Design { ..first_design(), message: read_message(message), sketch, hazards: road_with(hazards) }
}

pub const dog_and_cart: List<Hazard> = first_design().hazards.all

// The dog and the cart, with three more of this kind.
pub fn full_road(kind: Kind = :pothole) -> List<Hazard> {
  var hazards = road_with(dog_and_cart)
  while not hazards.is_full() { hazards.add(kind) }
  hazards.all
}

// The test that calls this is run on every ready-made hill.
pub fn each_hill() -> Preset { Preset.all[each(0..Preset.all.size)] }

pub fn with_line(design: Design, owner: Owner, text: Str) -> Design {
  var changed = design
  changed.set_joke(owner, as_written(spelling_of(design.message), text))
  changed
}

// A full road, on which every mishap spells the announcement backward.
pub fn backward_six_times(message: Str, sketch: Sketch) -> Design {
  var design = poster_on(sketch, message, full_road())
  for owner in design.owners() {
    design = with_line(design, owner, message.bytes.reversed().utf8_lossy())
  }

  design
}

// This takes up the most room, both in its corner and on the banner.
pub const widest_small_print: Text = "W".repeat(23) + " " + "M".repeat(24)

// The ready-made hills, and then a sharp peak, a steep climb to a plateau, a cliff top, a steep dip
// and a level line.
pub fn awkward_hills() -> List<Sketch> {
  Preset.all.map(preset => preset.sketch()) + [
    drawn(post => 800 - 30 * (post - 20).abs()),
    drawn(post => 200 + 30 * min(post, 20) + Int(post == 20)),
    drawn(post => 800 - 30 * max(post - 20, 0)),
    drawn(post => 380 + 30 * (min(post, 27) - 13).abs()),
    drawn(_ => 500),
  ]
}

fn drawn(height: fn(Int) -> Int) -> Sketch { List.filled_by(post_count, post => u16(height(post))) }

// A show from generated parts. The heights repeat across the slate, which makes for brutal hills.
pub fn any_show(glyphs: [Glyph], heights: [u8], hazards: [Hazard]) -> Show {
  var message: List<Glyph> = [Glyph.w] + glyphs
  message.truncate(max_racks)
  sketch = List.filled_by(post_count, post => {
    if heights.is_empty() { u16(0) } else { u16(heights[post / 3 % heights.size]) * 4 }
  })

  small_print = read_small_print(widest_small_print)
  Show(Design { message, small_print, sketch, hazards: road_with(hazards) })
}

// One to three real words, on one of the awkward hills, with up to five hazards.
pub fn everyday_design(seed: Int) -> Design {
  var rng = random.new(seed)
  words = List.filled_by(1 + rng.below(3), _ => vocabulary[rng.below(vocabulary.size)].utf8_lossy())
  ending = ["", "", "", "!", "'S", " $5"][rng.below(6)]
  hazards =
    List.filled_by(rng.below(8), _ => Hazard { kind: Kind.all[rng.below(3)], spot: rng.below(9) })
  hills = awkward_hills()
  message = "{words.join(" ")}{ending}".first_bytes(max_racks)
  poster_on(hills[rng.below(hills.size)], message, hazards)
}

fn road_with(all: [Hazard]) -> Hazards {
  var hazards = Hazards()
  for hazard in all { hazards.put(hazard) }
  hazards
}

// An announcement that spells the word, or is a roll or two from doing so.
pub fn close_to(word: Str, seed: u32) -> Text {
  var rng = random.new(seed), racks: List<u8> = word.bytes
  extras = "SSERTAL  -'5".bytes
  for _ in 0..1 + rng.below(6) {
    racks.insert(racks.size * rng.below(2), extras[rng.below(extras.size)])
  }

  for _ in 0..rng.below(3) {
    runner = racks.remove(rng.below(racks.size))
    racks.insert(rng.below(racks.size + 1), runner)
  }

  racks.utf8_lossy()
}

// An announcement that spells the word across a gap or two. It may do so twice, or have the letters
// to spell it again somewhere else.
pub fn hiding(word: Str, seed: u32) -> Text {
  var rng = random.new(seed)
  fringes = ["", "", "S", "E", "AL", "TRE", "A ", " S"]
  partings = [" ", " ", "-", "' ", "5", ". "]
  var typed = List<u8>()
  for round in 0..1 + rng.below(2) {
    var racks: List<u8> = word.bytes
    if round == 1 and rng.below(2) == 0 { racks.swap(0, 1) }
    for _ in 0..1 + rng.below(2) {
      at = 1 + rng.below(racks.size - 1)
      racks = concat([racks[..at], partings[rng.below(partings.size)], racks[at..]])
    }

    typed.extend(concat([fringes[rng.below(fringes.size)], racks]))
  }

  typed.extend(fringes[rng.below(fringes.size)])
  typed.first_items(24).utf8_lossy()
}

// An announcement that has the word inside a longer one. It may have the letters to spell it again.
pub fn enclosing(word: Str, seed: u32) -> Text {
  var rng = random.new(seed)
  heads = ["", "G", "S", "TRE", "A D", "5E"]
  tails = ["S", "E", "HT", "TAN DAY", "L-", "R'S"]
  spare = if rng.below(3) == 0 { " {word.bytes.reversed().utf8_lossy()}" } else { "" }
  head = heads[rng.below(heads.size)]
  tail = if head != "" and rng.below(3) == 0 { "" } else { tails[rng.below(tails.size)] }
  "{head}{word}{tail}{spare}"
}

// An everyday announcement, one that's close to a hurtful word, or one that hides one.
pub fn touchy_design(seed: u32) -> Design {
  design = everyday_design(seed)
  insult = insults[Int(seed) % insults.size]
  choices = [
    spell(design.message),
    close_to(insult, seed),
    hiding(insult, seed),
    enclosing(insult, seed),
  ]
  Design { ..design, message: read_message(choices[Int(seed) % 4]) }
}

pub fn shuffled(text: Str, edit rng: random.Rng) -> Text {
  var racks = text.bytes.list()
  rng.shuffle(edit racks)
  racks.utf8_lossy().words().list().join(" ")
}
