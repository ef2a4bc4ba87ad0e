// The dialog in which a mishap's line is set.
import icons { Icon }
import widgets/dialog
import ../rules/design { Owner }
import ../rules/jokes { Joke, Objection, as_shown }
import ../rules/offers { offers_for }
import ../rules/sensitive { names_people }
import ../studio
import ./line_form { LineForm }
import ./running_order { Spelled, cause_of }

pub view LineEditor(owner: Owner, on.close) {
  var objection: Objection? = none
  live punchline = studio.show.punchline_of(owner)
  live present = studio.show.reading_at(@punchline.scene)
  live takes_lines = not names_people(studio.show.script.typed)

  fn choose(joke: Joke) {
    @objection = studio.propose_joke(owner, joke)
    if @objection is none { on.close() }
  }

  <dialog.Dialog class="stack line-editor" aria-labelledby="line-editor" on.close={on.close()}>
    <div class="row">
      <h2 id="line-editor">"{cause_of(studio.design, owner)}'s line"</h2>
      <button class="icon ghost end" aria-label="Close" on.click={on.close()}>
        <Icon name={icons.x}/>
      </button>
    </div>
    <div class="row">
      <strong class="present"><Spelled text={@present.text} pick={@present.pick}/></strong>
      if @takes_lines and @punchline.source != :mine {
        <button class="small" on.click={choose(as_shown(@present.text.bytes, @present.pick))}>
          "Keep this line"
        </button>
      }
      if @punchline.source != :page {
        <button
          class="small"
          on.click={
            studio.hand_back(owner)
            on.close()
          }
        >
          "Hand it back to the page"
        </button>
      }
    </div>
    if @objection is some(why) { <small class="danger" role="alert">{explain(why)}</small> }
    if not @takes_lines {
      <p class="alert">{explain(:people_are_named)}</p>
    } else {
      if studio.design.verdict_on(owner) is some(:refused(why)) {
        <p class="alert warning">"Your line is set aside until it fits again. {explain(why)}"</p>
      }
      <Offers on.choose={choose(value)}/>
      <LineForm owner={owner} on.set={on.close()}/>
    }
  </dialog.Dialog>
}

view Offers(on.choose: Joke) {
  live offers = offers_for(studio.show)

  <section aria-labelledby="offers">
    <h3 id="offers">"Take another"</h3>
    <div class="offers">
      for i, offer in @offers key i {
        <button on.click={on.choose(offer)}>
          <Spelled text={offer.line.utf8_lossy()} pick={offer.pick}/>
        </button>
      }
    </div>
    if @offers.is_empty() {
      <small class="muted">"The band can't think of any others."</small>
    }
  </section>
}

// None of these repeats any of the line.
pub fn explain(objection: Objection) -> Text {
  match objection {
    :people_are_named =>
      "This announcement names people, so it takes no lines. The jokes fall on gravity and luggage."
    :wrong_letters => "A line has to use exactly the announcement's letters, digits and marks."
    :too_many_spaces(extra) =>
      "That's {extra.with_noun("space", "spaces")} more than the announcement has."
    :no_misspelling => "That's the announcement itself, so it's no misspelling."
    :would_name_people => "That would name people, and the poster makes no jokes about them."
    :would_hurt => "That would bring out a hurtful word, perhaps inside another or across a gap."
    :stray_pick => "That word can't be picked out."
    :no_way => "The racks found no way to that line without spelling something hurtful."
  }
}
