fn said(message: Str, grade: F64 = 0.4, last_slot: Size = 23, seen: [Str] = []) -> Text {
  setting = Setting { cause: :gravity, grade, last_slot }
  earlier = [concat([message.bytes])] + seen.map(it => concat([it.bytes]))
  choose(Way(message.bytes), Lexicon(message.bytes), setting, earlier).way.spelling().utf8_lossy()
}

expect said("FETE BELOW") == "FETE BOWEL"
expect said("FETE BELOW", seen: ["FETE BOWEL"]) == "FEET BELOW"
expect said("GARDEN PARTY") == "DANGER PARTY"
expect said("MEET SANTA") == "MEET SATAN"
expect said("BAKE SALE") == "BLEAK SEA"
expect said("AAA") == "AAA"

test "a gentle slope can't shake four racks loose" {
  expect said("GARDEN PARTY", grade: 0.1) != "DANGER PARTY"
}

test "a rack that's already past the trouble isn't the first to go" {
  expect said("FETE BELOW", last_slot: 4) == "FEET BELOW"
}

test "a message with no words in it is still scrambled" { expect said("2027") != "2027" }

test "racks roll downhill, whichever way that is" {
  message = each("GRAND OPENING", "SLOW", "QUIZ NIGHT 8PM")
  grade = each(-0.5, -0.1, 0.0, 0.5)
  setting = Setting { cause: :gravity, grade, last_slot: 23 }
  plot = choose(Way(message.bytes), Lexicon(message.bytes), setting, [message.bytes])
  expect plot.way.moves.all(move => if grade < 0.0 {
    move.to > move.from
  } else {
    move.to < move.from
  })
}

test "if no rack that could meet the trouble may leave, another goes, and still makes a word" {
  expect said("GRAPE", last_slot: each(0, 1)) == "GEARP"
}

test "where the usual way is barred, a rack can make a word by leaving it" {
  expect said("SPICE", grade: 0.1, seen: ["SIPCE"]) == "SCPIE"
}

test "where people are named and the first rack has nowhere to stop, a second one goes" {
  message = each("EID MUBARAK", "ART PRIDE", "11 WOMEN")
  setting = Setting { cause: :gravity, grade: 0.1, last_slot: 1 }
  plot =
    choose(Way(message.bytes), Lexicon(message.bytes, has_jokes: false), setting, [message.bytes])
  expect plot.way.moves.size == 2 and plot.way.moves[0] == Move { from: 1, to: 1 }
  expect plot.way.spelling() != message.bytes
}

test "a rack is put back rather than spell a hurtful word" {
  expect said("KKAK", seen: ["KAKK"]) == "KKAK"
}
