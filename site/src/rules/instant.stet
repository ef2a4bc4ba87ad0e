// Where a show has got to at any time. It depends on nothing but the time, so a show can be
// scrubbed.
import ./formation { Passage, Place, Share, place, whole }
import ./message { max_racks }
import ./order { Move }
import ./road { slot_width }
import ./script { Scene, Script }

// A runner spends this much of its scene pulling out, and as much again rejoining.
pub const swerve = 0.16

// This far through a roll, the supporters bring the runner to a stop.
pub const caught = 0.64

// A loose rack goes this much too far, and is walked back.
pub const overshoot_slots = 0.7

// `time` is in beats from the start of the show, and `progress` goes from 0 to 1 through the scene.
pub data Instant { time: F64, index: Size, scene: Scene, progress: F64 }

// Whether it could be an instant of a show, whose numbers are all too small to overflow.
pub fn Instant.is_in_range(self) -> Bool {
  0.0 <= @progress <= 1.0
    and @scene.order.racks.size <= max_racks
    and if @scene.move() is some(move) { move.fits(max_racks) } else { true }
}

pub fn instant_at(script: Script, time: F64) -> Instant {
  instant_on(script, time.floor().to_int_clamped(0, 1_000_000), delay: time - time.floor())
}

// `delay` is the part of the beat that has gone by.
pub fn instant_on(script: Script, beat: Size, delay: F64 = 0.0) -> Instant {
  claim result.index == script.locate(beat).0 and result.scene == script.scenes[result.index]
  claim if 0.0 <= delay <= 1.0 and script.typed.size <= max_racks { result.is_in_range() }
  claim never panics

  (index, gone_by) = script.locate(beat)
  scene = script.scenes[index]
  progress = min((F64(gone_by) + delay) / F64(scene.beats), 1.0)
  Instant { time: F64(beat) + delay, index, scene, progress }
}

// How far along the road the back of the band is.
pub fn Instant.position(self) -> F64 { F64(@scene.from) + F64(@scene.to - @scene.from) * @progress }

// The place of the rack that began the scene in this slot.
pub fn Instant.place_of(self, slot: Size) -> Place {
  require slot < max_racks and @is_in_range()
  claim never panics

  move = @scene.move() else return Place { along: slot * whole }
  place(slot, move, @passage(move))
}

pub fn Instant.x_of(self, slot: Size) -> F64 {
  @position() + F64(@place_of(slot).along * slot_width) / F64(whole)
}

// The racks from left to right, even in the middle of a move.
pub fn Instant.standing_order(self) -> List<Int> {
  proved require @is_in_range()
  claim is_permutation(result, @scene.order.racks)
  claim if @scene.move() is none { result == @scene.order.racks }
  claim never panics

  @slots_from_the_left().map(slot => @scene.order.racks[slot])
}

fn Instant.slots_from_the_left(self) -> List<Int> {
  proved require @is_in_range()
  claim is_permutation(result, range_list(0, @scene.order.racks.size))
  claim every i in 1..result.size { @place_of(result[i - 1]).along <= @place_of(result[i]).along }
  claim if @scene.move() is none { result == range_list(0, @scene.order.racks.size) }
  claim never panics

  alongs = List.filled_by(@scene.order.racks.size, slot => @place_of(slot).along)
  List.filled_by(alongs.size, slot => Int(slot)).sorted_by(slot => alongs[slot])
}

fn Instant.passage(self, move: Move) -> Passage {
  require 0.0 <= @progress <= 1.0 and move.fits(max_racks)
  claim never panics

  if @progress < swerve { return :leaving(share(eased(@progress, 0.0, swerve))) }
  if @progress > 1.0 - swerve {
    return :joining(share(1.0 - eased(@progress, 1.0 - swerve, 1.0)))
  }

  distance = F64(Int(move.to) - move.from)
  traveled = if @scene.act is :roll(_) {
    overshoot = if distance > 0.0 { overshoot_slots } else { -overshoot_slots }
    (distance + overshoot) * eased(@progress, swerve, caught)
      - overshoot * eased(@progress, caught, 1.0 - swerve)
  } else {
    distance * eased(@progress, swerve, 1.0 - swerve)
  }

  prove traveled.abs() <= 200.0
  along = ((F64(move.from) + traveled) * F64(whole)).round()
  prove -1e6 <= along <= 1e6
  :passing(i32(along.to_int_clamped()))
}

fn share(fraction: F64) -> Share { (fraction * F64(whole)).round().to_int_clamped(0, whole) }

// Goes smoothly from 0 to 1 as `value` goes from `start` to `end`.
pub fn eased(value: F64, start: F64, end: F64) -> F64 {
  claim if value.abs() <= 1.0 and 0.0 <= start <= end <= 1.0 and end - start >= 0.1 {
    result.abs() <= 4.0
  }

  t = ((value - start) / (end - start)).clamp(0.0, 1.0)
  t * t * (3.0 - 2.0 * t)
}
