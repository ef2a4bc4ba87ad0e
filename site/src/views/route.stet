// The controls for the hill and the things on it.
import icons { Icon }
import ../picture/chalk { at, through }
import ../playback
import ../rules/hazards { Kind, last_spot }
import ../rules/hill {
  Hill, Preset, highest, is_turned_round, lowest, post_count, post_spacing, posts_per_handle,
}
import ../studio
import ./survey { HazardPicture }

pub view Hills() {
  <section>
    <div class="row">
      <h2>"The hill"</h2>
      <button
        class="small end"
        on.click={
          playback.survey()
          Window.scroll_into_view("slate")
        }
      >
        <Icon name={icons.pencil}/>"Draw your own"
      </button>
      <button
        class="small ghost"
        disabled={not studio.history.can_undo()}
        on.click={studio.undo_route()}
      >
        <Icon name={icons.undo_2}/>"Undo"
      </button>
    </div>
    <div class="tiles">
      for preset in Preset.all {
        <button
          aria-pressed={studio.design.sketch == preset.sketch()}
          on.click={studio.draw_hill(preset.sketch())}
        >
          <svg class="profile" viewBox="0 -800 1600 700" aria-hidden="true">
            <path d={profile(Hill(preset.sketch()))}/>
          </svg>
          {preset.label}
        </button>
      }
    </div>
    <Heights/>
  </section>
}

// The keyboard's way to draw a hill.
view Heights() {
  live sketch = studio.design.sketch

  <details>
    <summary>"Shape it with sliders"</summary>
    <div class="heights">
      for post in 0..post_count by posts_per_handle {
        <input
          type="range"
          aria-label="Height {post / posts_per_handle + 1} of {post_count.ceil_div(posts_per_handle)}"
          min={lowest}
          max={highest}
          step="5"
          value={@sketch[post]}
          on.input={studio.slide_height(post, value)}
          on.pointerdown={studio.end_slide()}
          on.blur={studio.end_slide()}
        />
      }
    </div>
    if is_turned_round(@sketch) {
      <small class="muted">
        "Its top is on the left, so the band takes it from the other side."
      </small>
    }
  </details>
}

fn profile(hill: Hill) -> Text {
  through(
    List.filled_by(post_count, post => at(F64(post) * post_spacing, -F64(hill.heights[post])))
  )
}

pub view Obstacles() {
  live hazards = studio.design.hazards

  <section>
    <div class="row">
      <h2>"Put in the way"</h2>
      if @hazards.is_full() { <small class="muted end">"The road is full."</small> }
    </div>
    <div class="tiles">
      for kind in Kind.all {
        <button disabled={@hazards.is_full()} on.click={studio.add_hazard(kind)}>
          <svg viewBox="-50 -42 100 84" aria-hidden="true"><HazardPicture kind={kind}/></svg>
          {kind.label}
        </button>
      }
    </div>
    <ul class="hazards" tabindex="-1" aria-label="In the road">
      for i, hazard in @hazards.all key i {
        name = "{hazard.kind.label.lower_ascii()} {i + 1}"
        <li>
          <span>{hazard.kind.label}</span>
          <input
            type="range"
            aria-label="Move {name}"
            min="0"
            max={last_spot}
            value={hazard.spot}
            on.input={studio.slide_hazard(i, value)}
            on.pointerdown={studio.end_slide()}
            on.blur={studio.end_slide()}
          />
          <button
            class="icon ghost small"
            aria-label="Remove {name}"
            on.click={studio.remove_hazard(i)}
          >
            <Icon name={icons.x}/>
          </button>
        </li>
      }
    </ul>
    if @hazards.all.is_empty() {
      <small class="muted">"The road is clear, but there's always gravity."</small>
    }
  </section>
}
