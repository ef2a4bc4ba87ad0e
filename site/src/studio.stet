// The poster that's being made.
import ./playback
import ./rules/alphabet { spell }
import ./rules/design { first_design }
import ./rules/message { Refusal, read_message, read_small_print }
import ./rules/show { Show }

pub var design = first_design()
pub live show = Show(@design)

// What's in a field. While that's refused, the poster keeps the last words that it could chalk.
pub data Entry { text: Text, refusal: Refusal? = none }

pub var message = Entry { text: spell(@design.message) }
pub var small_print = Entry { text: spell(@design.small_print) }

pub fn type_message(text: Str) {
  @message = Entry { text }
  @design.message = read_message(text) catch refusal {
    @message.refusal = refusal
    return
  }

  playback.jump_to(0.0)
}

pub fn type_small_print(text: Str) {
  @small_print = Entry { text }
  @design.small_print = read_small_print(text) catch refusal {
    @small_print.refusal = refusal
    return
  }
}
