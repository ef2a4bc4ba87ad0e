// Where a show's troubles are, and what the page would have each one spell if no line were set.
import ./design { Owner }
import ./hazards { Hazards, last_spot, percent_of }
import ./hill { Hill }
import ./jokes { Plot }
import ./lexicon { Lexicon }
import ./message { can_be_carried }
import ./mischief
import ./road { Road, slot_width }
import ./sensitive { names_people }
import ./setting { Cause, Setting }
import ./spelling { Spelling }
import ./way { Way }

pub const start_percent = 4

// A misspelling that's all real words goes unnoticed, until this many racks are out of place.
const racks_to_notice = 3

pub data Trouble { owner: Owner, cause: Cause, percent: Int }

// Whether they're between the first spot and the last, in the order that the band comes to them.
pub spec fn are_on_the_way(troubles: [Trouble]) -> Bool {
  troubles.all(it => percent_of(0) <= it.percent <= percent_of(last_spot))
    and every i in 1..troubles.size { troubles[i - 1].percent <= troubles[i].percent }
}

pub spec fn Trouble.is_among(self, hazards: Hazards) -> Bool {
  :hazard(index) = @owner else return @cause == :gravity
  index < hazards.all.size
    and @cause == :hazard(hazards.all[index].kind)
    and @percent == percent_of(hazards.all[index].spot)
}

// Gravity always has its turn, at the steepest place that's halfway between two spots.
pub fn troubles_on(hill: Hill, hazards: Hazards) -> List<Trouble> {
  claim are_on_the_way(result)
  claim result.all(it => it.is_among(hazards)) and result.any(it => it.owner == :gravity)
  claim every index in 0..hazards.all.size { result.any(it => it.owner == :hazard(index)) }
  claim never panics

  var all = List.filled_by(hazards.all.size, index => {
    hazard = hazards.all[index]
    Trouble { owner: :hazard(index), cause: :hazard(hazard.kind), percent: percent_of(hazard.spot) }
  })

  between_spots = List.filled_by(last_spot - 1, i => percent_of(i + 1) + 4)
  steepest = between_spots.max_by(percent => (hill.grade_at(percent) * 100.0).to_int_clamped())
    else panic("there are several spots")
  all.push(Trouble { owner: :gravity, cause: :gravity, percent: steepest })
  all.sorted_by(trouble => trouble.percent)
}

// `position` is where the back of the band last stopped.
pub fn Trouble.setting(self, road: Road, position: Int) -> Setting {
  proved require 0 <= @percent <= 100 and 0 <= position <= road.x_at(@percent)

  Setting {
    cause: @cause,
    grade: road.hill.grade_at(@percent),
    last_slot: (road.x_at(@percent) - position) / slot_width,
  }
}

// The band stops with the culprit right at the trouble.
pub fn Trouble.stop(self, road: Road, culprit: Size) -> Int {
  road.x_at(@percent) - culprit * slot_width
}

// The first `done` rolls of the plot's way were made at earlier troubles, and went unnoticed.
pub data Turn { plot: Plot, done: Size = 0 }

pub spec fn Turn.is_allowed(self, typed: [u8]) -> Bool {
  @plot.is_allowed(typed) and @done < @plot.way.moves.size
}

// The slot of the first rack to go.
pub fn Turn.runner(self) -> Size { @plot.way.moves[@done].from }

// The slot of the rack that meets the trouble. That's the first to go, unless it's already past.
pub fn Turn.culprit(self, setting: Setting) -> Size { min(@runner(), setting.last_slot) }

pub fn improvise(typed: [u8], road: Road, troubles: [Trouble]) -> List<Turn> {
  proved require can_be_carried(typed) and are_on_the_way(troubles)
  claim result.size == troubles.size and result.all(turn => turn.is_allowed(typed))
  claim never panics

  lexicon = Lexicon(typed, has_jokes: not names_people(typed))
  var turns = List<Turn>(), seen: List<Spelling> = [typed]
  var way = Way(typed), position = road.x_at(start_percent)
  for met, trouble in troubles {
    invariant position
      <= road.x_at(if met == 0 { start_percent } else { troubles[met - 1].percent })

    is_noticed = way.moves.size >= racks_to_notice or not lexicon.makes_sense(way.spelling())
    if is_noticed { way = Way(typed) }
    setting = trouble.setting(road, position)
    turn = Turn { plot: mischief.choose(way, lexicon, setting, seen), done: way.moves.size }
    (way, position) = (turn.plot.way, trouble.stop(road, turn.culprit(setting)))
    turns.push(turn)
    seen.push(way.spelling())
  }

  turns
}
