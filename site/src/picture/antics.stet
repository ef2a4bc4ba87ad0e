// How each shape of letter carries on when it's loose. None tips far enough to be taken for another
// letter, and only the O, which reads the same any way up, goes right round.
import math { tau }
import ../rules/alphabet { Temper }
import ../rules/instant { Instant, caught, eased, swerve }

// `tilt` rocks the whole rack and `spin` turns just its letter, both in degrees. `drift` is toward
// the viewer, so a hop is a negative one.
pub data Antic { tilt: F64 = 0.0, spin: F64 = 0.0, drift: F64 = 0.0, stretch: F64 = 0.0 }
pub Antic is vector

pub fn antic_of(temper: Temper, instant: Instant, slot: Size) -> Antic {
  progress = instant.progress
  match instant.scene.act {
    :lull(:trouble(_, culprit)) if culprit == slot => {
      Antic { tilt: 1.6 * progress * (2.0 * instant.time * tau).sin() }
    }
    :roll(move) if move.from == slot => {
      // A rack behaves itself until it's clear of its neighbors.
      freedom = eased(progress, swerve, swerve + 0.08) - eased(progress, caught, 1.0 - swerve)
      way = if move.to > move.from { 1.0 } else { -1.0 }
      turns = if temper == :wheel { 2.0 * eased(progress, swerve, caught) } else { 0.0 }
      running_wild(temper, instant.time, way) * freedom + Antic { spin: way * turns * 360.0 }
    }
    else => Antic {}
  }
}

fn running_wild(temper: Temper, time: F64, way: F64) -> Antic {
  sway = (time * tau).sin()
  rattle = (2.0 * time * tau).sin()
  match temper {
    :wheel => Antic { tilt: rattle }
    :rocker => Antic { spin: 15.0 * sway }
    :heavy => Antic { tilt: 2.0 * rattle, stretch: -0.1 + 0.03 * rattle }
    :top_heavy => Antic { tilt: 11.0 * sway, spin: -9.0 * (time * tau).cos() }
    :leggy => Antic { tilt: 7.0 * sway, drift: -12.0 * sway.abs() }
    :zigzag => Antic { tilt: 6.0 * (time * tau).cos(), drift: 14.0 + 22.0 * sway }
    :sled => Antic { tilt: -way * 12.0 + rattle }
    :pogo => Antic { drift: -10.0 * sway.abs(), stretch: 0.16 * sway.abs() - 0.12 }
    :luggage => Antic { tilt: 9.0 * rattle, drift: -22.0 * sway.abs() }
  }
}
