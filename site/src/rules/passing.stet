// While a rack is out in the near lane, the rest of the band can be read without it. `spelling` is
// what the racks say as it leaves them.
import ./spelling { Spelling, letters_in }

// The rest of the band, with a space in the slot `gap` for the rack that left the slot `from`.
pub fn rest_of(spelling: [u8], from: Size, gap: Size) -> Spelling {
  require from < spelling.size and gap < spelling.size

  var rest = spelling.list()
  _ = rest.remove(from)
  rest.insert(gap, ' ')
  rest
}

pub proof fn the_gap_changes_no_letters(spelling: [u8], from: Size, gap: Size) {
  require from < spelling.size and gap < spelling.size
  claim letters_in(rest_of(spelling, from, gap)) == letters_in(rest_of(spelling, from, from))
}
