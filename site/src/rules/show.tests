import codec
import sha256
import ../picture/frame { frame_at }
import ./alphabet { Glyph }
import ./commentary { remark }
import ./design { first_design }
import ./hazards { Hazard, percent_of }
import ./hill { Preset }
import ./passerby { marked_lines, misspellings }
import ./samples { any_show, everyday_design, poster_saying }

test "in the first show, the O gets away, then the W, and the poster says BOWEL" {
  show = Show(first_design())
  expect show.script.scenes[..5].map(scene => show.says(scene.order))
    == ["FETE BELOW", "FETE BELOW", "FETE BELOW", "FETE BOELW", "FETE BOWEL"]
  expect misspellings(show)[..2] == ["FETE BOWEL", "FEET BOWEL"]
}

expect misspellings(Show(poster_saying("Fried fish", hazards: []))) == ["FIRED FISH"]
expect misspellings(Show(poster_saying("O", hazards: []))).is_empty()

test "a mishap that only puts a rack back has a reading, but is no misspelling" {
  show = Show(poster_saying("?!"))
  expect show.readings().map(it => it.text) == ["?!", "!?", "?!", "?!", "?!"]
  expect misspellings(show) == ["!?"]
}

// What each mishap says, and how many whole seconds the show lasts.
fn outline(typed: Str, hill: Preset) -> (Text, Int) {
  show = Show(poster_saying(typed, hill))
  (marked_lines(show), show.script.beats() * 54 / 100)
}

// The first four take the search's longer ways round, and the last two have no word to pick.
test outline {
  "Grape", :laventille     => ("[GEAR]P, G[PEAR], G[ERA]P", 60)
  "Grape", :lady_young     => ("GR[PEA], [GEAR]P, G[ERA]P", 54)
  "Mini gigs", :laventille => ("MI[SIN] GIG, MI[SING] IG, M[SIGN]I IG", 82)
  "Spice", :savannah       => ("[SIP]CE, SC[PIE], SPCIE", 44)
  "Eid", :laventille       => ("EDI, DEI, EDI", 46)
  "2027", :laventille      => ("0227, 2072, 2207", 48)
}

test "the band never backs down the hill, and each hazard upsets the rack beside it" (
  glyphs: List<Glyph>,
  heights: List<u8>,
  hazards: List<Hazard>,
) {
  set_time_limit(120s)
  show = any_show(glyphs, heights, hazards)
  expect show.script.scenes.all(scene => scene.from <= scene.to)
  upsets = show.script.scenes.filter_map(scene => {
    if scene.act is :lull(:trouble(:hazard(kind), slot)) {
      some((kind, scene.from + slot * slot_width))
    } else {
      none
    }
  })

  expect upsets == show.hazards.all
    .sorted_by(it => it.spot)
    .map(it => (it.kind, show.road.x_at(percent_of(it.spot))))
}

// Each scene's timing, order, remark and pale letters.
fn transcript(show: Show) -> Text {
  var text = ""
  for index, scene in show.script.scenes {
    frame = frame_at(show, F64(show.script.first_beat_of(index)))
    letters = frame.figures.filter(it => it.drawing is :letter(_, _))
    pale = letters.map(it => "{it.drawing is :letter(_, :dust)}").join(",")
    racks = scene.order.racks.map(rack => "{rack}").join(",")
    text.add("{scene.beats} {scene.from} {scene.to} {racks} {pale} {remark(show, index)}\n")
  }

  text
}

fn digest_of_shows(count: Int) -> Text {
  var digest = sha256.Sha256()
  for seed in 0..count { digest.add(transcript(Show(everyday_design(seed)))) }
  codec.hex(digest.digest()[..8])
}

// Old links rely on this. The digest was taken before anyone could set a line.
test "with no lines set, every show is as it was" {
  set_time_limit(120s)
  expect digest_of_shows(150) == "6ac5cc0b46b2b5f4"
}
