import ../rules/alphabet { spell }
import ../rules/message { read_small_print }

fn wrapped(text: Str) -> List<Text> { rows_of(read_small_print(text), 20).map(row => spell(row)) }

expect glyph_path(:l, at(100.0, 10.0), 0.5) == "M 104 10 L 104 70 L 131 70 "
expect wrapped("Sat 8 pm. Bring a cooler") == ["SAT 8 PM.", "BRING A COOLER"]
expect wrapped("Bring a cooler") == ["BRING A COOLER"]
expect wrapped("a".repeat(30)).size == 1
