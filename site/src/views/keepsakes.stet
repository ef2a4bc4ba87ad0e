// The buttons for saving the poster.
import icons { Icon }
import ../playback
import ../saving/downloads
import ../studio

pub view Keepsakes() {
  <section>
    <h2>"Save it"</h2>
    <div class="keepsakes">
      <button on.click={downloads.save_still(studio.show, playback.length)}>
        <Icon name={icons.image}/>"Finished still"
      </button>
      <button on.click={downloads.save_still(studio.show, playback.time)}>
        <Icon name={icons.camera}/>"This moment"
      </button>
      <button
        aria-busy={downloads.save_animation.running}
        on.click={downloads.save_animation(studio.show)}
      >
        <Icon name={icons.repeat}/>"Animated poster"
      </button>
    </div>
  </section>
}
