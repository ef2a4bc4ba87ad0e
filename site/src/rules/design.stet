// All that someone chooses about a poster. The same design always gives the same show.
import ./alphabet { spelling_of }
import ./hazards { Hazard, Hazards }
import ./hill { Preset, Sketch }
import ./jokes { Joke, Verdict, judge }
import ./message { Message, SmallPrint, read_message, read_small_print }

pub data Design {
  message: Message,
  small_print: SmallPrint,
  sketch: Sketch,
  hazards: Hazards,
  gravitys_joke: Joke? = none,
}

// What a mishap and its line belong to.
pub type Owner = gravity | hazard(index: Size)

pub fn Design.owners(self) -> List<Owner> {
  [Owner.gravity] + List.filled_by(@hazards.all.size, index => Owner.hazard(index))
}

pub fn Design.joke_of(self, owner: Owner) -> Joke? {
  match owner {
    :gravity => @gravitys_joke
    :hazard(index) => @hazards.all[index].joke
  }
}

pub fn Design.set_joke(edit self, owner: Owner, joke: Joke?) {
  match owner {
    :gravity => @gravitys_joke = joke
    :hazard(index) => @hazards.set_joke(index, joke)
  }
}

// This is none if the mishap is left to the page. A line that's refused is only set aside, since
// the announcement may change back.
pub fn Design.verdict_on(self, owner: Owner) -> Verdict? {
  typed = spelling_of(@message)
  judge(typed, (try @joke_of(owner)).under(typed))
}

pub fn first_design() -> Design {
  var hazards = Hazards()
  hazards.put(Hazard { kind: :dog, spot: 4 })
  hazards.put(Hazard { kind: :cart, spot: 7 })
  Design {
    message: read_message("Fete below") catch _ { panic("it's a short, plain message") },
    small_print: read_small_print("Saturday 8 pm. Follow the band!") catch _ {
      panic("it's short and plain")
    },
    sketch: Preset.laventille.sketch(),
    hazards,
  }
}
