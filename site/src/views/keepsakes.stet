// The buttons for saving the poster.
import browser
import icons { Icon }
import widgets/dialog
import ../address
import ../playback
import ../rules/pace { may_be_saved }
import ../saving/downloads
import ../saving/film
import ../studio
import ./clock { exact_clock }

pub view Keepsakes() {
  live is_too_long = not may_be_saved(studio.show.script.beats(), studio.is_limited)

  // While a field is refused the poster has older words, which nobody should save by mistake.
  <fieldset aria-label="Save it" disabled={not studio.says_what_was_typed}>
    <div class="row">
      <h2>"Save it"</h2>
      <button
        class="small ghost end"
        on.click={address.copy_link(studio.design, studio.is_limited)}
      >
        <Icon name={icons.link}/>"Copy a link"
      </button>
    </div>
    // It's locked while a file is made, or one that's too long could arrive with the switch on.
    <label>
      <input
        type="checkbox"
        role="switch"
        checked={studio.is_limited}
        disabled={downloads.save_animation.running or film.record.running}
        on.change={studio.set_limited(checked)}
      />
      "Keep it to a minute"
    </label>
    if @is_too_long {
      length = exact_clock(studio.show.script.beats(), studio.pace)
      <small class="danger" role="alert">
        "Even at twice the speed, this show is over a minute, at {length}. "
        "To save a video or an animated poster, shorten the announcement, take something out of "
        "the way, hand back a long line or turn this off."
      </small>
    }
    <div class="keepsakes">
      <button on.click={downloads.save_still(studio.show, playback.length)}>
        <Icon name={icons.image}/>"Finished still"
      </button>
      <button on.click={downloads.save_still(studio.show, playback.time)}>
        <Icon name={icons.camera}/>"This moment"
      </button>
      <button
        aria-busy={downloads.save_animation.running}
        disabled={@is_too_long}
        on.click={downloads.save_animation(studio.show, studio.is_limited)}
      >
        <Icon name={icons.repeat}/>"Animated poster"
      </button>
      <button
        disabled={@is_too_long}
        on.click={
          playback.pause()
          film.record(studio.show, studio.is_limited)
        }
      >
        <Icon name={icons.clapperboard}/>"Video with sound"
      </button>
    </div>
    if film.progress is some(progress) { <Filming progress={progress}/> }
  </fieldset>
}

view Filming(progress: F64) {
  <dialog.AlertDialog class="stack" aria-label="Filming" on.close={film.cancel()}>
    <h2>"Filming the band"</h2>
    <p>"They have to play it all the way up, so this takes as long as the show does."</p>
    <div class="monitor" on.mount={film.show_monitor(element)}></div>
    <progress aria-label="Filmed so far" value={progress}></progress>
    <button on.click={film.cancel()}>"Stop filming"</button>
  </dialog.AlertDialog>
}
