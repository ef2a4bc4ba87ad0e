// The form for writing a line of one's own.
import ../rules/design { Owner }
import ../rules/jokes { Joke, as_written, new_words, surplus }
import ../rules/pick { Pick }
import ../rules/tact { may_spell }
import ../studio
import ./line_editor { explain }

pub view LineForm(owner: Owner, on.set) {
  live typed = studio.show.script.typed
  var joke = first_draft(owner)
  var text = first_draft(owner).line.utf8_lossy()
  var was_sent = false
  live objection = studio.objection_to(@joke)
  live left_over = surplus(@typed, @joke.line)
  live lacking = surplus(@joke.line, @typed)

  // The words are only repeated here if the poster would say them.
  live fits = @objection is none or studio.objection_to(Joke { line: @joke.line }) is none

  fn send() {
    @was_sent = true
    if studio.propose_joke(owner, @joke) is none { on.set() }
  }

  <form on.submit={send()}>
    <label>
      "Write your own"
      <input
        autocomplete="off"
        spellcheck="false"
        aria-invalid={@was_sent and @objection is not none}
        aria-describedby="tally line-problem"
        value={@text}
        on.input={
          @text = value
          @joke = as_written(@typed, value)
          @was_sent = false
        }
      />
    </label>
    <div id="tally" role="status">
      if not @left_over.is_empty() { <small>"Left over: {@left_over.join(" · ")}"</small> }
      if not @lacking.is_empty() {
        <small class="danger">"The band hasn't got: {@lacking.join(" · ")}"</small>
      }
      if @left_over.is_empty() and @lacking.is_empty() { <small>"Nothing is left over."</small> }
    </div>
    if @objection is some(why) and (@was_sent or why != :wrong_letters) {
      <small id="line-problem" class="danger" role="alert">{explain(why)}</small>
    }
    <div class="row">
      if @fits {
        <div class="row picks" role="group" aria-labelledby="pick-out">
          <span id="pick-out">"Pick out"</span>
          for i, pick in choices(@typed, @joke, first_draft(owner)) key i {
            <button
              type="button"
              class="small"
              aria-pressed={pick == @joke.pick}
              on.click={@joke.pick = pick}
            >
              {pick?.word.utf8_lossy() else "No word"}
            </button>
          }
        </div>
      }
      <button class="primary end">"Use this line"</button>
    </div>
  </form>
}

// A line that's set aside can be mended, unless it now has a word that the poster won't say.
fn first_draft(owner: Owner) -> Joke {
  typed = studio.show.script.typed
  if studio.design.joke_of(owner) is some(joke) and may_spell(typed, joke.line) {
    return joke.under(typed)
  }

  Joke { line: [] }
}

// A line that was kept or taken may have its word inside a longer one.
fn choices(typed: [u8], joke: Joke, first: Joke) -> List<Pick?> {
  picks = new_words(typed, joke.line).map(it => some(it)) + [none]
  if joke.line == first.line and not picks.has(first.pick) { [first.pick] + picks } else { picks }
}
