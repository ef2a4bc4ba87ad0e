// The page's address, which holds a design and whether it's kept to a minute, so that they outlast
// a reload and can be sent to a friend.
import url
import ./alphabet { spell, spelling_of }
import ./design { Design, Owner, first_design }
import ./hazards { Hazard, Hazards, Kind, Spot }
import ./hill { Sketch }
import ./jokes { Joke, judge }
import ./message { read_message, read_small_print }
import ./pick { Pick }

// `parts` are the query's, such as say=FETE%20BELOW. They're kept just as they were written, so a
// change to one leaves the rest of the address alone.
pub type Link { path: Text = "", parts: List<Text>, fragment: Text? = none }

pub fn Link.new(address: Str) -> Link {
  (page, fragment) = address.cut('#')
  (path, query) = page.cut('?')
  parts = if query is some(it) { it.split('&').map(part => Text(part)) } else { List<Text>() }
  Link { path, parts, fragment: fragment.map(it => Text(it)) }
}

pub fn Link.text(self) -> Text {
  var address = @path
  if not @parts.is_empty() { address.add("?{@parts.join("&")}") }
  if @fragment is some(it) { address.add("#{it}") }
  address
}

fn Link.get(self, name: Str) -> Text? { url.find_param(@parts.join("&"), name) }

fn part_for(name: Str, value: Str) -> Text { "{name}={value.percent_encode()}" }

fn is_named(part: Str, name: Str) -> Bool { part.starts_with("{name}=") }

// A link that's cut short loses some of its hill, which shows unless that's only a digit or two. So
// these parts go before the hill, and while a link has either, it ends in end=1.
const sealed_parts: List<Text> = ["lines", "minute"]

fn Link.has_lost_its_end(self) -> Bool {
  sealed_parts.any(name => @get(name) is not none) and @get("end") != "1"
}

// Sets one of those parts, or takes it out. `end` comes with the first and goes with the last.
fn Link.set_sealed(edit self, name: Str, value: Str?) {
  @parts.retain(part => not is_named(part, name))
  has_another = @parts.any(part => sealed_parts.any(other => is_named(part, other)))
  if not has_another { @parts.retain(part => part != "end=1") }
  part = part_for(name, value else return)
  @parts.insert(@parts.find_where(it => is_named(it, "hill")) else @parts.size, part)
  if not has_another { @parts.push("end=1") }
}

pub fn Link.with_limit(self, is_limited: Bool) -> Link {
  var link = self
  link.set_sealed("minute", if is_limited { "1" } else { none })
  link
}

// A link that's refused opens with the switch off.
pub fn Link.is_limited(self) -> Bool { @get("minute") is not none and @design() is not none }

pub fn link_to(design: Design) -> Link {
  var link = Link {
    parts: [
      part_for("say", spell(design.message)),
      part_for("print", spell(design.small_print)),
      part_for("road", design.hazards.all.map(it => "{it.kind.name}.{it.spot}").join("-")),
      part_for("hill", design.sketch.map(height => "{height}").join("-")),
    ],
  }

  entries = design.owners().filter_map(owner => entry_for(design, owner))
  if not entries.is_empty() { link.set_sealed("lines", entries.join("~")) }
  link
}

// As in 4_BEEF TOWEL_TOWEL_5, which ends with the picked word and its slot, if there is one. A line
// that's set aside is left out.
fn entry_for(design: Design, owner: Owner) -> Text? {
  if design.verdict_on(owner) is not some(:accepted(_)) { return none }
  joke = (try design.joke_of(owner)).under(spelling_of(design.message))
  ending: Text = if joke.pick is some(it) { "_{it.word.utf8_lossy()}_{it.slot}" } else { "" }
  "{key_of(design, owner)}_{joke.line.utf8_lossy()}{ending}"
}

fn key_of(design: Design, owner: Owner) -> Text {
  if owner is :hazard(index) { "{design.hazards.all[index].spot}" } else { "gravity" }
}

// Returns none if the link has been cut short or garbled, or has a line that's refused. One with no
// announcement is the first poster's, and then only the switch is read.
pub fn Link.design(self) -> Design? {
  if @get("minute") is some(value) and (value != "1" or @has_lost_its_end()) { return none }
  say = @get("say") else return first_design()
  if @has_lost_its_end() { return none }
  message = read_message(say) catch _ { return none }
  small_print = read_small_print(@get("print") else "") catch _ { return none }
  sketch = try read_sketch(@get("hill") else "")
  hazards = try read_hazards(@get("road") else "")
  with_lines(Design { message, small_print, sketch, hazards }, @get("lines") else "")
}

fn read_sketch(hill: Str) -> Sketch? {
  var heights = List<u16>()
  for height in hill.split('-') { heights.push(try u16.of(try height.to_int())) }
  Sketch.of(heights)
}

fn read_hazards(road: Str) -> Hazards? {
  var hazards = Hazards()
  for hazard in road.split('-') {
    if hazard.is_empty() { continue }
    (kind, spot) = hazard.cut('.')
    hazards.put(Hazard {
      kind: try Kind.from_name(kind),
      spot: try Spot.of(try (try spot).to_int()),
    })
  }

  hazards
}

fn with_lines(take design: Design, lines: Str) -> Design? {
  if lines.is_empty() { return design }
  for entry in lines.split('~') {
    (key, rest) = entry.cut('_')
    owner = try design.owners().first_where(it => key_of(design, it) == key)
    joke = try read_joke(try rest)
    if design.joke_of(owner) is not none { return none }
    if judge(spelling_of(design.message), joke) is :refused(_) { return none }
    design.set_joke(owner, joke)
  }

  design
}

fn read_joke(text: Str) -> Joke? {
  match text.upper_ascii().split('_').list() {
    [line] => Joke { line: line.bytes }
    [line, word, slot] => {
      Joke {
        line: line.bytes,
        pick: Pick { word: word.bytes, slot: try Size.of(try slot.to_int()) },
      }
    }
    else => none
  }
}
