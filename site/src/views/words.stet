// The fields for what the poster says.
import ../playback
import ../rules/message { Refusal }
import ../studio { Entry }

const suggestions: List<Text> = ["Bake sale", "Garden party", "Meet Santa", "Live music"]

pub view Words() {
  // What was in the field before a suggestion took its place.
  var own: Text? = none

  fn announce(text: Str) {
    @own = none
    studio.type_message(text)
  }

  <section>
    <Field id="message" label="Announcement" entry={studio.message} on.type={announce(value)}/>
    <div class="suggestions" role="group" tabindex="-1" aria-label="Announcements to try">
      <span class="muted">"Try"</span>
      for suggestion in suggestions {
        <button
          class="link"
          on.click={
            if @own is none { @own = studio.message.text }
            studio.type_message(suggestion)
            playback.play()
          }
        >
          {suggestion}
        </button>
      }
      if @own is some(own) {
        <button class="link" on.click={announce(own)}>"Put mine back"</button>
      }
    </div>
    <Field
      id="small-print"
      label="Small print"
      entry={studio.small_print}
      on.type={studio.type_small_print(value)}
    />
  </section>
}

view Field(id: HtmlName, label: Str, entry: Entry, on.type: Text) {
  <label>
    {label}
    <input
      id={id}
      autocomplete="off"
      aria-invalid={entry.refusal is not none}
      aria-describedby="{id}-problem"
      value={entry.text}
      on.input={on.type(value)}
    />
  </label>
  if entry.refusal is some(refusal) {
    <small id="{id}-problem" class="danger" role="alert">{explain(refusal)}</small>
  }
}

fn explain(refusal: Refusal) -> Text {
  match refusal {
    :empty => "Give the band something to carry."
    :too_long(extra) => "That's {extra.with_noun("character", "characters")} more than will fit."
    :unknown(c) => "The band can't chalk “{c}”. It has A to Z, 0 to 9 and ! ? . , ' : - / & $"
  }
}
