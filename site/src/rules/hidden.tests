import ./passerby { joins_up }

fn permutations(racks: [u8]) -> List<List<u8>> {
  if racks.is_empty() { return [[]] }
  permutations(racks[1..]).flat_map(rest => List.filled_by(racks.size, at => concat([
    rest[..at],
    racks[..1],
    rest[at..],
  ])))
}

test "in every order of a few racks, just those that join the word up are refused" {
  set_time_limit(120s)
  (typed, word) = each(
    ("TEA PEN", "APE"),
    ("A PEA-PE", "APE"),
    ("A PE PEA", "APE"),
    ("SA-P5E", "APE"),
    ("AP' EN", "APE"),
    ("S A PE", "APE"),
    ("OK K K K", "KKK"),
    ("GRAPES", "APE"),
    ("TAPE PEA", "APE"),
    ("KKKK-K", "KKK"),
  )

  for order in Set.of(permutations(typed.bytes)) {
    spelling = order.utf8_lossy()
    expect (spelling, is_kept_hidden(typed, order, word))
      == (spelling, not joins_up(word, spelling, typed))
  }
}
