test may_spell {
  "T-SHIRTS", "T-SHITSR"       => false
  "T-SHIRTS", "TSH-ITSR"       => false
  "THIS 5", "SH 5IT"           => false
  "THIS 5", "HITS 5"           => true
  "GRAPE JUICE", "RGAPE JUICE" => false
  "GRAPE JUICE", "EGRAPEJ UIC" => true
  "GRAPE JUICE", "APE GRJUICE" => false
  "GRAPES!", "GR!APES"         => false
  "GRAPE 5", "GR5APE "         => false
  "GRAPE -X", "XGR A-PE"       => false
  "APE TALKS", "STALK APE"     => true
  "APE TALKS", "APES TALK"     => false
  "APES TALK", "APE STALK"     => false
  "APE-MAN X", "XMAN- APE"     => true
  "A.P.E. TALK", "A.P.E. KLAT" => true
}

test "a word that's spelled across a gap is either gone, or in its typed words" {
  allowed = each("DISCO ON DAIRYF", "YDISCO ON FRIDA", "DISCO OAF NRIDY")
  refused = each("SAD ICOON FRIDY", "DISC OON FRIDAY", "SIDCO ON FRIDAY")
  expect may_spell("DISCO ON FRIDAY", allowed) and not may_spell("DISCO ON FRIDAY", refused)
}

test "those words don't excuse it anywhere else" {
  expect not may_spell("DISCO ON COMMON", "DISCO ON MCOONM")
  expect not may_spell("DISCO ON TACO ONLY", "DISCO ON ATCO ONLY")
  expect may_spell("DISCO ON TACO ONLY", "TACO ONLY DISCO ON")
}

test "a word that's both inside a typed word and across a gap stays in one place or the other" {
  expect not may_spell("GRAPE A PEN", "GRAPE  APEN")
  expect not may_spell("MINI GOLF NIGHT", "FILM NIGO NIGHT")
  expect may_spell("MINI GOLF NIGHT", each("MINI GOLF THING", "MINI FLOG NIGHT"))
  expect not may_spell("KIDS PICNIC NIGHT", "KID SPICNIC NIGHT")
  expect not may_spell("OUR APEX", "OU RAPEX")
}

test "a word that was typed is always allowed, but one that's inside it stays there" {
  expect may_spell("APE GRAPHS", "GAPE RAPHS") and may_spell("RAPE CRISIS", "CRISIS RAPE")
  expect not may_spell("RAPE CRISIS", "CAPE RRISIS")
}

fn may_color(typed: Str, spelling: Str, word: Str, slot: Size) -> Bool {
  may_pick_out(typed.bytes, spelling.bytes, Pick { word: word.bytes, slot })
}

test may_color {
  "RACCOONS", "RACCSOON", "SOON", 4 => true
  "RACCOONS", "SCARCOON", "SCAR", 0 => false
  "A PETS", "TAPES ", "TAPES", 0    => true
  "A PETS", "TAPES ", "APES", 1     => false
  "GRAPE RG", "GRAPE GR", "GR", 0   => false
  "GRAPE RG", "GRAPE GR", "GR", 6   => true
  "GRAPE RG", "GRAPE GR", "GR", 7   => false
}

test names_people {
  "BLACK LIVES" => true
  "REFUGEES"    => true
  "WOMEN'S DAY" => true
  "EID-UL-FITR" => true
  "PRIDE2027"   => true
  "BLACKBERRY"  => false
  "GAYELLE"     => false
  "BIG AY"      => false
}

test "beside people, a word that the page knows only stands alone if it's short or was typed" {
  expect not may_spell("BLACK LIVES", "BLACK EVILS")
  expect not may_spell("BLACK LIVES!", "BLACK EVIL!S")
  expect not may_spell("INDIAN RAIL-", "INDIAN LI-AR")
  expect not may_spell("ASIAN YAG", "ASIAN GAY")
  expect may_spell("BLACK LIVES", "LIVES BLACK")
  expect may_spell("PRIDE NO", "PRIDE ON")
  expect may_spell("BLOCK LIVES", "BLOCK EVILS")
}

test "a hurtful word isn't spelled by accident, even across a space" {
  expect not may_spell("PEAR", "RA PE")
  expect may_spell("GRAPE S", "SGRAPE ") and not may_spell("GRAPES", "SGRAPE")
  expect not may_spell("RED GRAPES", "REDGS RAPE")
}
