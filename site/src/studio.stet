// The poster that's being made.
import extra/undo
import ./address
import ./gesture
import ./playback
import ./rules/alphabet { spell }
import ./rules/design { Owner }
import ./rules/hazards { Hazards, Kind, Spot }
import ./rules/hill { Sketch, reshaped }
import ./rules/jokes { Joke, Objection, judge }
import ./rules/message { Refusal, read_message, read_small_print }
import ./rules/pace { Pace }
import ./rules/show { Show }

pub var design = address.opening_design()
pub live show = Show(@design)

// Whether the show is kept to a minute. It's no part of the design, so it can't change a joke.
pub var is_limited = address.has_limit()
pub live pace = Pace(@show.script.beats(), @is_limited)

pub fn set_limited(is_on: Bool) { @is_limited = is_on }

// This waits for a pause in the typing, since a browser limits how often an address may change.
task keep_address {
  restart on @design, @is_limited

  await sleep(300ms)
  address.remember(@design, @is_limited)
}

// What's in a field. While that's refused, the poster keeps the last words that it could chalk.
pub data Entry { text: Text, refusal: Refusal? = none }

pub var message = Entry { text: spell(@design.message) }
pub var small_print = Entry { text: spell(@design.small_print) }

pub live says_what_was_typed = @message.refusal is none and @small_print.refusal is none

pub fn type_message(text: Str) {
  @message = Entry { text }
  @design.message = read_message(text) catch refusal {
    @message.refusal = refusal
    return
  }

  playback.jump_to(0.0)
}

pub fn type_small_print(text: Str) {
  @small_print = Entry { text }
  @design.small_print = read_small_print(text) catch refusal {
    @small_print.refusal = refusal
    return
  }
}

// Undo covers the hill, what's on it and the mishaps' lines. The text fields have the browser's
// own.
pub data Route { sketch: Sketch, hazards: Hazards, gravitys_joke: Joke? }

pub live route = Route {
  sketch: @design.sketch,
  hazards: @design.hazards,
  gravitys_joke: @design.gravitys_joke,
}

pub var history = undo.History<Route>.new()

pub fn draw_hill(sketch: Sketch) { change_route((edit it) => it.sketch = sketch) }
pub fn add_hazard(kind: Kind) { change_route((edit it) => it.hazards.add(kind)) }
pub fn remove_hazard(index: Size) { change_route((edit it) => it.hazards.remove(index)) }

pub fn move_hazard(index: Size, spot: Spot) {
  change_route((edit it) => it.hazards.move(index, spot))
}

pub fn objection_to(joke: Joke) -> Objection? {
  if judge(@show.script.typed, joke) is :refused(objection) { objection } else { none }
}

// A line that's refused changes nothing.
pub fn propose_joke(owner: Owner, joke: Joke) -> Objection? {
  objection = objection_to(joke)
  if objection is none { change_joke(owner, joke) }
  objection
}

pub fn hand_back(owner: Owner) { change_joke(owner, none) }

fn change_joke(owner: Owner, take joke: Joke?) {
  end_slide()
  if @design.joke_of(owner) != joke { @history.record(@route) }
  @design.set_joke(owner, joke)
  go_to_punchline(owner)
}

fn go_to_punchline(owner: Owner) {
  playback.scrub_to(F64(@show.script.first_beat_of(@show.punchline_of(owner).scene)))
}

type Slider = hazard(index: Size) | height(post: Size)

// Each notch is worked out from the route that the slide began with. So a slide is one step, and
// leaves no trace of what it passed.
data Slide { slider: Slider, start: Route }

var sliding: Slide? = none

pub fn slide_hazard(index: Size, spot: Spot) {
  slide(:hazard(index), (edit it) => it.hazards.move(index, spot))
}

pub fn slide_height(post: Size, height: u16) {
  slide(:height(post), (edit it) => it.sketch = reshaped(it.sketch, post, height))
}

pub fn end_slide() { @sliding = none }

fn slide(slider: Slider, make_change: fn(edit Route)) {
  start = if @sliding.take() is some(it) and it.slider == slider { it.start } else { copy @route }
  if @route != start { undo_route() }
  change_route(make_change)
  @sliding = Slide { slider, start }
}

pub fn undo_route() {
  var earlier = copy @route
  if not @history.undo(edit earlier) { return }
  undone = copy @design
  take_route(earlier)

  // If the step only changed a line, that's what to look at.
  if undone.owners() != @design.owners() { return }
  for owner in undone.owners() {
    if undone.joke_of(owner) != @design.joke_of(owner) { go_to_punchline(owner) }
  }
}

fn change_route(make_change: fn(edit Route)) {
  var changed = copy @route
  make_change(edit changed)
  if changed != @route { @history.record(@route) }
  take_route(changed)
}

fn take_route(new_route: Route) {
  gesture.cancel()
  end_slide()
  @design.sketch = new_route.sketch
  @design.hazards = new_route.hazards
  @design.gravitys_joke = new_route.gravitys_joke
  playback.survey()
}
