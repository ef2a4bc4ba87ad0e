// The buttons for saving the poster.
import browser
import icons { Icon }
import widgets/dialog
import ../address
import ../playback
import ../saving/downloads
import ../saving/film
import ../studio

pub view Keepsakes() {
  // While a field is refused the poster has older words, which nobody should save by mistake.
  <fieldset aria-label="Save it" disabled={not studio.says_what_was_typed}>
    <div class="row">
      <h2>"Save it"</h2>
      <button class="small ghost end" on.click={address.copy_link(studio.design)}>
        <Icon name={icons.link}/>"Copy a link"
      </button>
    </div>
    <div class="keepsakes">
      <button on.click={downloads.save_still(studio.show, playback.length)}>
        <Icon name={icons.image}/>"Finished still"
      </button>
      <button on.click={downloads.save_still(studio.show, playback.time)}>
        <Icon name={icons.camera}/>"This moment"
      </button>
      <button
        aria-busy={downloads.save_animation.running}
        on.click={downloads.save_animation(studio.show)}
      >
        <Icon name={icons.repeat}/>"Animated poster"
      </button>
      <button
        on.click={
          playback.pause()
          film.record(studio.show)
        }
      >
        <Icon name={icons.clapperboard}/>"Video with sound"
      </button>
    </div>
    if film.progress is some(progress) { <Filming progress={progress}/> }
  </fieldset>
}

view Filming(progress: F64) {
  <dialog.AlertDialog class="stack" aria-label="Filming" on.close={film.cancel()}>
    <h2>"Filming the band"</h2>
    <p>"They have to play it all the way up, so this takes as long as the show does."</p>
    <div class="monitor" on.mount={film.show_monitor(element)}></div>
    <progress aria-label="Filmed so far" value={progress}></progress>
    <button on.click={film.cancel()}>"Stop filming"</button>
  </dialog.AlertDialog>
}
