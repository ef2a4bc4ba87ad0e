// What's chalked in the sky during each scene. The blame falls on gravity and the luggage.
import ./alphabet { Glyph }
import ./order { Move }
import ./setting { Cause }
import ./show { Show }

pub fn remark(show: Show, index: Size) -> Text {
  scene = show.script.scenes[index]
  match scene.act {
    :lull(:climbing) => if index == 0 {
      "Shoulders to it. Up we go!"
    } else {
      "No harm done. Play on."
    }
    :lull(:trouble(cause, slot)) => on_trouble(cause, name_of(show.glyph_in(scene.order, slot)))
    :lull(:misspelled(pick)) => {
      earlier = show.script.scenes[..index].count(it => it.act is :lull(:misspelled(_)))
      on_misspelling(pick.map(it => it.word.utf8_lossy()), earlier)
    }
    :roll(move) => on_roll(show.glyph_in(scene.order, move.from), move)
    :haul(move) => {
      name = name_of(show.glyph_in(scene.order, move.from))
      if index == show.script.scenes.size - 2 {
        "Last bar! Get that {name} home!"
      } else {
        "Heave! Back you go, {name}."
      }
    }
    :final_chord => ""
  }
}

fn name_of(glyph: Glyph) -> Text {
  match glyph {
    :space => "luggage"
    :stop => "full stop"
    :comma | :apostrophe | :colon | :dash | :slash => glyph.name
    :bang => "exclamation mark"
    :query => "question mark"
    else => "{glyph.symbol}"
  }
}

fn on_trouble(cause: Cause, name: Str) -> Text {
  match cause {
    :gravity => "Gravity would like a word with the {name}."
    :hazard(:pothole) => "The {name} finds the pothole. So does the picnic."
    :hazard(:dog) => "All stop for a sleeping dog. The {name} is not told."
    :hazard(:cart) => "Forty doubles go aboard the {name}. It holds 39."
  }
}

fn on_roll(glyph: Glyph, move: Move) -> Text {
  name = name_of(glyph)
  way = if move.to > move.from { "ahead" } else { "back" }
  match glyph.temper {
    :wheel => "The {name} remembers that it is a wheel."
    :rocker => "The {name} rocks {way} on its round bottom."
    :heavy => "The {name} takes five people to stop."
    :top_heavy => "The {name} is top-heavy, and teeters {way}."
    :leggy => "The {name} has two legs, and uses them."
    :zigzag => "The {name} takes the scenic route."
    :sled => "The {name} is flat underneath. So is a sled."
    :pogo => "The {name} weighs nothing, and bounces {way}."
    :luggage => "The luggage makes its own travel plans."
  }
}

const reassurances: List<Text> = [
  "The band plays on.",
  "Good arrangement, though.",
  "Nobody drops a beat.",
  "That is not on the permit.",
  "The judges take notes.",
]

fn on_misspelling(word: Text?, earlier: Size) -> Text {
  news: Text = if word is some(said) { "Now it says {said}." } else { "Gravity can't spell." }
  "{news} {reassurances[earlier % reassurances.size]}"
}
