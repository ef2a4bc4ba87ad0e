// The row under the slate. It has a button to go to each thing that the poster says on its way up,
// and one to set each mishap's line.
import icons { Icon }
import ../playback
import ../rules/design { Design, Owner }
import ../rules/pick { Pick }
import ../studio
import ./line_editor { LineEditor }

pub view RunningOrder() {
  var editing: Owner? = none
  live readings = studio.show.readings()
  live current = @readings.find_last_where(reading => F64(reading.beat) <= playback.time)

  <ol class="running-order" aria-label="What the poster says on the way up">
    for i, reading in @readings key i {
      <li>
        if studio.show.punchlines.get(i - 1) is some(punchline) {
          <div class="cause">
            <button
              class="small ghost"
              aria-label="Set the line for {name_of(studio.design, punchline.owner)}"
              aria-haspopup="dialog"
              on.click={
                playback.pause()
                @editing = punchline.owner
              }
            >
              <Icon name={icons.pencil}/>{cause_of(studio.design, punchline.owner)}
            </button>
            if punchline.source == :mine { <span class="badge primary">"Mine"</span> }
            if punchline.source == :set_aside {
              <span class="badge warning">"Mine is set aside"</span>
            }
          </div>
        }
        <button
          class="small reading"
          aria-current={if @current == i { "step" } else { "false" }}
          on.click={playback.jump_to(F64(reading.beat))}
        >
          <Spelled text={reading.text} pick={reading.pick}/>
        </button>
      </li>
    }
  </ol>
  if @editing is some(owner) { <LineEditor owner={owner} on.close={@editing = none}/> }
}

pub fn cause_of(design: Design, owner: Owner) -> Text {
  if owner is :hazard(index) { design.hazards.all[index].kind.label } else { "Gravity" }
}

// A hazard is numbered as its slider is.
fn name_of(design: Design, owner: Owner) -> Text {
  cause = cause_of(design, owner).lower_ascii()
  if owner is :hazard(index) { "{cause} {index + 1}" } else { cause }
}

pub view Spelled(text: Str, pick: Pick?) {
  if pick is some(it) {
    (left, right) = it.sides(text.bytes)
    <span>{left.utf8_lossy()}<mark>{it.word.utf8_lossy()}</mark>{right.utf8_lossy()}</span>
  } else {
    {text}
  }
}
