// Writes a whole show as one SVG file, which plays with no script. Each attribute begins as it is
// in the last frame, so a program that can't animate shows the finished poster.
import markup
import ../picture/chalk { Chalk, Mark, grain, grain_size }
import ../picture/figure { Drawing, pages_per_beat }
import ../picture/pose { Pose }
import ../picture/scenery
import ../rules/alphabet { spell }
import ../rules/pace { Pace, loop_beats, may_be_saved }
import ../rules/point { Point, slate_height, slate_width }
import ../rules/show { Show }
import ./keyframes { Keyframe, thinned }
import ./tracks { Sighting, Track, reel_of }

// An animation goes round once in this many frames.
data Cycle { frames: Int, pace: Pace }

pub fn animated_poster(show: Show, is_limited: Bool = false) -> Text {
  require may_be_saved(show.script.beats(), is_limited)

  beats = show.script.beats()
  reel = reel_of(show, loop_beats(beats, is_limited))
  cycle = Cycle { frames: reel.frame_count, pace: Pace(beats, is_limited) }
  title: Html = "<title>{spell(show.message)}</title>"
  """
    <svg xmlns="http://www.w3.org/2000/svg" viewBox="0 0 {slate_width} {slate_height}" stroke-linecap="round" stroke-linejoin="round" style="background: {Chalk.slate.color}">
    {title.xml()}
    <pattern id="grain" width="{grain_size}" height="{grain_size}" patternUnits="userSpaceOnUse">{path(grain())}</pattern>
    <svg width="{slate_width}" height="{slate_height}">
    <rect width="100%" height="100%" fill="{Chalk.slate.color}"/>
    {paths(scenery.sky())}
    {moving(paths(scenery.land(show.road)), reel.camera, cycle)}
    {moving(cast(reel.figures, cycle), reel.camera, cycle)}
    {cast(reel.titles, cycle)}
    <rect width="100%" height="100%" fill="url(#grain)"/>
    </svg>
    </svg>
    """
}

fn cast(tracks: [Track], cycle: Cycle) -> Text {
  tracks
    .map(track => moving(flip_book(track.drawing, cycle.pace), track.sightings, cycle))
    .join("\n")
}

fn paths(marks: [Mark]) -> Text { marks.map(mark => path(mark)).join("") }

fn path(mark: Mark, animation: Str = "") -> Text {
  "<path d='{mark.path}' stroke='{mark.chalk.color}' stroke-width='{mark.width.round_to(2)}'"
    + " stroke-opacity='{mark.opacity}' fill='{mark.fill_color()}' fill-opacity='{mark.opacity}'>{animation}</path>"
}

fn flip_book(drawing: Drawing, pace: Pace) -> Text {
  each_beat = looping(Cycle { frames: pages_per_beat, pace })
  pages = List.filled_by(pages_per_beat, page => drawing.marks(page))
  var svg = ""
  for i, mark in pages[0] {
    shapes = pages.map(page => page[i].path)
    flipping =
      "<animate attributeName='d' values='{shapes.join(";")}' calcMode='discrete' {each_beat}/>"
    svg.add(
      if shapes.all(shape => shape == mark.path) {
        path(mark)
      } else {
        path(mark, animation: flipping)
      }
    )
  }

  svg
}

// A flip book goes round on every beat, so with fewer decimals it would drift from the show.
fn looping(cycle: Cycle) -> Text {
  seconds = cycle.pace.seconds_to(F64(cycle.frames) / F64(pages_per_beat))
  "dur='{seconds.round_to(6)}s' repeatCount='indefinite'"
}

// The parts of a pose, in the order that SVG applies them. `places` is how many decimals each
// needs.
table Channel | svg_name: Str | tolerance: F64 | places: Int {
  translate   | "translate"   | 0.4            | 1
  skew_y      | "skewY"       | 0.2            | 1
  skew_x      | "skewX"       | 0.2            | 1
  rotate      | "rotate"      | 0.4            | 1
  scale       | "scale"       | 0.00003        | 5
  opacity     | "opacity"     | 0.05           | 2
}

fn Channel.of(self, pose: Pose) -> Point {
  match self {
    :translate => pose.at
    :skew_y => Point { x: pose.skew_y() }
    :skew_x => Point { x: pose.skew_x() }
    :rotate => Point { x: pose.turn }
    :scale => pose.stretch
    :opacity => Point { x: pose.opacity }
  }
}

fn Channel.written(self, value: Point) -> Text {
  (x, y) = (value.x.round_to(@places), value.y.round_to(@places))
  if self is :translate | :scale { "{x} {y}" } else { "{x}" }
}

fn moving(content: Str, sightings: [Sighting], cycle: Cycle) -> Text {
  last = sightings[sightings.size - 1]
  display = if last.frame == cycle.frames - 1 { "inline" } else { "none" }
  used = Channel.all.filter(
    channel => channel == :translate
      or sightings.any(it => channel.of(it.pose) != channel.of(Pose {}))
  )
  motion = used.map(channel => animation(channel, sightings, cycle)).join("")
  "<g transform='{last.pose.transform()}' opacity='{last.pose.opacity}' display='{display}'>"
    + "{entrances(sightings, cycle)}{motion}{content}</g>"
}

fn animation(channel: Channel, sightings: [Sighting], cycle: Cycle) -> Text {
  var keys = thinned(
    sightings.map(it => Keyframe { frame: it.frame, value: channel.of(it.pose) }),
    channel.tolerance,
  )
  if keys[0].frame > 0 { keys.insert(0, Keyframe { ..keys[0], frame: 0 }) }
  keys.push(Keyframe { ..keys[keys.size - 1], frame: cycle.frames })

  // The translation replaces the group's own transform, and the others are added to it.
  target: Text = match channel {
    :opacity => "animate attributeName='opacity'"
    :translate => "animateTransform attributeName='transform' type='translate'"
    else => "animateTransform attributeName='transform' type='{channel.svg_name}' additive='sum'"
  }

  values = keys.map(it => channel.written(it.value)).join(";")
  "<{target} values='{values}' {timing(keys.map(it => it.frame), cycle)}/>"
}

// Shows a drawing only in the frames where it was seen.
fn entrances(sightings: [Sighting], cycle: Cycle) -> Text {
  if sightings.size == cycle.frames { return "" }
  var is_shown = List.filled(cycle.frames, false)
  for sighting in sightings { is_shown[sighting.frame] = true }
  changes = List
    .filled_by(cycle.frames, frame => Int(frame))
    .filter(frame => frame == 0 or is_shown[frame] != is_shown[frame - 1])
  values = changes.map(frame => if is_shown[frame] { "inline" } else { "none" }).join(";")
  "<animate attributeName='display' values='{values}' calcMode='discrete' {timing(changes, cycle)}/>"
}

fn timing(key_frames: [Int], cycle: Cycle) -> Text {
  times = key_frames.map(frame => "{(F64(frame) / F64(cycle.frames)).round_to(5)}")
  "keyTimes='{times.join(";")}' {looping(cycle)}"
}
