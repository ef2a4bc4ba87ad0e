// Writes a design as the parts of an address, so that it outlasts a reload and can be sent to a
// friend.
import ./alphabet { spell, spelling_of }
import ./design { Design, Owner }
import ./hazards { Hazard, Hazards, Kind, Spot }
import ./hill { Sketch }
import ./jokes { Joke, judge }
import ./message { read_message, read_small_print }
import ./pick { Pick }

pub data Link { say: Text, print: Text, hill: Text, road: Text, lines: Text = "" }

pub fn link_to(design: Design) -> Link {
  Link {
    say: spell(design.message),
    print: spell(design.small_print),
    hill: design.sketch.map(height => "{height}").join("-"),
    road: design.hazards.all.map(hazard => "{hazard.kind.name}.{hazard.spot}").join("-"),
    lines: design.owners().filter_map(owner => entry_for(design, owner)).join("~"),
  }
}

// As in 4_BEEF TOWEL_TOWEL_5, which ends with the picked word and its slot, if there is one. A line
// that's set aside is left out.
fn entry_for(design: Design, owner: Owner) -> Text? {
  if design.verdict_on(owner) is not some(:accepted(_)) { return none }
  joke = (try design.joke_of(owner)).under(spelling_of(design.message))
  ending: Text = if joke.pick is some(it) { "_{it.word.utf8_lossy()}_{it.slot}" } else { "" }
  "{key_of(design, owner)}_{joke.line.utf8_lossy()}{ending}"
}

fn key_of(design: Design, owner: Owner) -> Text {
  if owner is :hazard(index) { "{design.hazards.all[index].spot}" } else { "gravity" }
}

// Returns none if the link has been cut short or garbled, or has a line that's refused.
pub fn Link.design(self) -> Design? {
  var heights = List<u16>(), hazards = Hazards()
  for height in @hill.split('-') { heights.push(try u16.of(try height.to_int())) }
  for hazard in @road.split('-') {
    if hazard.is_empty() { continue }
    (kind, spot) = hazard.cut('.')
    hazards.put(Hazard {
      kind: try Kind.from_name(kind),
      spot: try Spot.of(try (try spot).to_int()),
    })
  }

  message = read_message(@say) catch _ { return none }
  small_print = read_small_print(@print) catch _ { return none }
  var design = Design { message, small_print, sketch: try Sketch.of(heights), hazards }
  if @lines.is_empty() { return design }
  for entry in @lines.split('~') {
    (key, rest) = entry.cut('_')
    owner = try design.owners().first_where(it => key_of(design, it) == key)
    joke = try read_joke(try rest)
    if design.joke_of(owner) is not none { return none }
    if judge(spelling_of(message), joke) is :refused(_) { return none }
    design.set_joke(owner, joke)
  }

  design
}

fn read_joke(text: Str) -> Joke? {
  match text.upper_ascii().split('_').list() {
    [line] => Joke { line: line.bytes }
    [line, word, slot] => {
      Joke {
        line: line.bytes,
        pick: Pick { word: word.bytes, slot: try Size.of(try slot.to_int()) },
      }
    }
    else => none
  }
}

// Adds the limit of a minute to an address, or takes it out, and leaves the rest as it's written.
// It goes before the hill, and `end` goes last, so a link can't lose either of them unnoticed.
pub fn with_limit(address: Str, is_limited: Bool) -> Text {
  (page, fragment) = address.cut('#')
  (path, query) = page.cut('?')
  var parts = if query is some(it) { it.split('&').map(part => Text(part)) } else { List<Text>() }
  has_lines = parts.any(it => it.starts_with("lines="))
  parts.retain(it => not it.starts_with("minute=") and (has_lines or it != "end=1"))
  if is_limited {
    parts.insert(parts.find_where(it => it.starts_with("hill=")) else parts.size, "minute=1")
    if not has_lines { parts.push("end=1") }
  }

  var changed: Text = path
  if not parts.is_empty() { changed.add("?{parts.join("&")}") }
  if fragment is some(it) { changed.add("#{it}") }
  changed
}
