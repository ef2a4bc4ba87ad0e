// How good a joke a proposal would make.
import ./alphabet { Temper, glyph_for }
import ./lexicon { Flavor, Lexicon }
import ./message { can_be_carried }
import ./proposal { Proposal }
import ./setting { Cause }

// `before` is what the racks say as they come to the trouble.
pub fn appeal_of(proposal: Proposal, before: [u8], lexicon: Lexicon, cause: Cause) -> Int {
  proved require can_be_carried(before) and proposal.stays_within(before.size)
  proved require not proposal.moves.is_empty() and picks_from(lexicon, proposal)
  claim result > Int.min_value()
  claim never panics

  var points = -proposal.effort()
  if proposal.pick is some(pick) {
    stands_alone = proposal.spelling.words().list().has(pick.word)
    points += word_points(lexicon.words[pick.word], stands_alone) + 12 * pick.word.size
  }

  for word in proposal.spelling.words() {
    if lexicon.words.has(word) { points += 3 * word.size }
  }

  if lexicon.makes_sense(proposal.spelling) { points += 25 }
  runner = glyph_for(Char(before[proposal.moves[0].from])) else panic("racks carry only glyphs")
  if is_prone(cause, runner.temper) { points += 8 }
  points
}

// Whether any word that's picked out is one of the lexicon's.
pub spec fn picks_from(lexicon: Lexicon, proposal: Proposal) -> Bool {
  if proposal.pick is some(pick) { lexicon.words.has(pick.word) } else { true }
}

table word_points(flavor: Flavor, stands_alone: Bool) -> Int {
  :unfortunate | true  => 80
  :unfortunate | false => 25
  :ordinary    | true  => 25
  :ordinary    | false => 5
}

// The shapes that each kind of trouble is likeliest to set off.
table is_prone(cause: Cause, temper: Temper) -> Bool {
  _                 | :wheel                => true
  :gravity          | :rocker or :sled      => true
  :hazard(:pothole) | :leggy or :pogo       => true
  :hazard(:dog)     | :top_heavy or :zigzag => true
  :hazard(:cart)    | :heavy or :rocker     => true
  _                 | _                     => false
}
