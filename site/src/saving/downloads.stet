// Hands the poster over as a file.
import browser
import worker
import widgets/toasts
import ../picture/frame { frame_at }
import ../picture/scenery
import ../rules/alphabet { spell }
import ../rules/instant { instant_at }
import ../rules/show { Show }
import ./animated { animated_poster }
import ./painter { Painter }

// A still is 3200 by 2000 pixels, which is enough to print at A3.
const still_scale = 2.0

pub fn file_name(words: Str, extension: Str) -> Text {
  plain = words.lower_ascii().bytes.filter(c => c is 'a'..='z' | '0'..='9' | ' ').utf8_lossy()
  stem: Text = if plain.is_blank() { "poster" } else { plain.words().list().join("-") }
  "{stem}.{extension}"
}

pub action save_still(show: Show, time: F64) {
  queue if running

  painter = Painter(still_scale)
  painter.paint(scenery.land(show.road), frame_at(show, time))
  picture = await painter.png() catch _ { return apologize() }
  name = file_name(show.says(instant_at(show.script, time).scene.order), "png")
  Files.download(File([picture], name, type: "image/png"))
}

pub action save_animation(show: Show, is_limited: Bool) {
  skip if running

  svg = await worker.run(() => animated_poster(show, is_limited: is_limited))
    else return apologize()
  Files.download(File([svg], file_name(spell(show.message), "svg"), type: "image/svg+xml"))
}

pub fn apologize() {
  toasts.show("This browser couldn't make that file.", kind: :error)
}
