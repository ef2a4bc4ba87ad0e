// Where a show has got to at any time. It depends on nothing but the time, so a show can be
// scrubbed.
import ./formation { Passage, Place, Share, place, whole }
import ./line { Move }
import ./road { slot_width }
import ./script { Scene, Script }

// A runner spends this much of its scene pulling out, and as much again rejoining.
pub const swerve = 0.16

// This far through a roll, the supporters bring the runner to a stop.
pub const caught = 0.64

// `time` is in beats from the start of the show, and `progress` goes from 0 to 1 through the scene.
pub data Instant { time: F64, index: Size, scene: Scene, progress: F64 }

pub fn instant_at(script: Script, time: F64) -> Instant {
  (index, beat) = script.locate(time.floor().to_int_clamped(0, 1_000_000))
  scene = script.scenes[index]
  progress = min((F64(beat) + time - time.floor()) / F64(scene.beats), 1.0)
  Instant { time, index, scene, progress }
}

// How far along the road the back of the band is.
pub fn Instant.position(self) -> F64 { F64(@scene.from) + F64(@scene.to - @scene.from) * @progress }

// The place of the rack that began the scene in this slot.
pub fn Instant.place_of(self, slot: Size) -> Place {
  move = @scene.move() else return Place { along: slot * whole }
  place(slot, move, @passage(move))
}

pub fn Instant.x_of(self, slot: Size) -> F64 {
  @position() + F64(@place_of(slot).along * slot_width) / F64(whole)
}

// The racks from left to right, even in the middle of a move.
pub fn Instant.standing_order(self) -> List<Int> {
  racks = @scene.line.racks
  slots = List.filled_by(racks.size, slot => slot)
  slots.sorted_by(slot => @place_of(slot).along).map(slot => racks[slot])
}

fn Instant.passage(self, move: Move) -> Passage {
  if @progress < swerve { return :leaving(share(eased(@progress, 0.0, swerve))) }
  if @progress > 1.0 - swerve {
    return :joining(share(1.0 - eased(@progress, 1.0 - swerve, 1.0)))
  }

  distance = F64(Int(move.to) - move.from)
  traveled = if @scene.act is :roll(_) {
    // A loose rack goes too far, and is walked back.
    overshoot = if distance > 0.0 { 0.7 } else { -0.7 }
    (distance + overshoot) * eased(@progress, swerve, caught)
      - overshoot * eased(@progress, caught, 1.0 - swerve)
  } else {
    distance * eased(@progress, swerve, 1.0 - swerve)
  }

  :passing(i32(((F64(move.from) + traveled) * F64(whole)).round().to_int_clamped()))
}

fn share(fraction: F64) -> Share { (fraction * F64(whole)).round().to_int_clamped(0, whole) }

// Goes smoothly from 0 to 1 as `value` goes from `start` to `end`.
pub fn eased(value: F64, start: F64, end: F64) -> F64 {
  t = ((value - start) / (end - start)).clamp(0.0, 1.0)
  t * t * (3.0 - 2.0 * t)
}
