import ./alphabet { spell }

expect spell(read_message("  Mum’s   60th! ")) == "MUM'S 60TH!"
expect spell(read_small_print("abcdefghijklmnopqrstuvwxyz")) == "ABCDEFGHIJKLMNOPQRSTUVWXYZ"
expect spell(read_message("0123456789!?.,':-/&$")) == "0123456789!?.,':-/&$"
expect read_message("   ") fails Refusal.empty
expect read_message("café") fails Refusal.unknown('é')
expect read_message("a".repeat(24)).size == 24
expect read_message("a".repeat(26)) fails Refusal.too_long(2)
expect read_small_print("").is_empty()
expect read_small_print("a".repeat(49)) fails Refusal.too_long(1)
