// Bending a drawing at its legs and neck. The suit and the real zebras have their joints in the
// same places, and each point of a drawing moves by where it is, so the stripes bend with the body.
import math { pi }
import ./vector { Vector, ramp, xy }

// Both are angles. A positive swing is backward, and a positive bend folds the foot back and up.
pub data Leg { swing: F64 = 0.0, bend: F64 = 0.0 }

// A positive nod lowers the head.
pub data Pose { front: Leg = Leg {}, back: Leg = Leg {}, nod: F64 = 0.0 }

// The two sides of an animal, and how far it's off the ground.
pub data Stance { near: Pose = Pose {}, far: Pose = Pose {}, lift: F64 = 0.0 }

const shoulder = xy(612.0, 500.0)
const knee = xy(614.0, 640.0)
const hip = xy(230.0, 450.0)
const hock = xy(208.0, 618.0)
const neck_root = xy(620.0, 370.0)
const up_the_neck = xy(0.72, -0.69)

pub fn Pose.place(self, point: Vector) -> Vector {
  if point.y < 450.0 and point.x > 450.0 {
    // The nod fades out down the chest, or the cloth would tear where the leg takes over.
    share = ramp((point - neck_root).dot(up_the_neck), 0.0, 200.0) * ramp(point.y, 450.0, 350.0)
    return point.turned(@nod * share, about: neck_root)
  }

  if point.x > 450.0 {
    @front.place(
      point,
      shoulder,
      knee,
      share: ramp(point.x, 500.0, 560.0) * ramp(point.y, 460.0, 590.0),
    )
  } else {
    @back.place(point, hip, hock, share: ramp(point.x, 380.0, 300.0) * ramp(point.y, 410.0, 570.0))
  }
}

fn Leg.place(self, point: Vector, top: Vector, joint: Vector, share: F64) -> Vector {
  bent = point.turned(@bend * share * ramp(point.y, joint.y - 40.0, joint.y + 40.0), about: joint)
  bent.turned(@swing * share, about: top)
}

// At a trot, diagonal legs move together. `phase` goes round once a stride, and `effort` is from 0,
// for standing still, to 1.
pub fn trotting(phase: F64, effort: F64, nod: F64) -> Stance {
  bobbing = nod + 0.025 * effort * (2.0 * phase).sin()
  Stance {
    near: Pose {
      front: foreleg(phase, effort, 0.02),
      back: hind_leg(phase + pi, effort, 0.04),
      nod: bobbing,
    },
    far: Pose {
      front: foreleg(phase + pi, effort, -0.17),
      back: hind_leg(phase, effort, -0.2),
      nod: bobbing,
    },
    lift: effort * (7.0 * (2.0 * phase).cos() - 4.0),
  }
}

// A leg folds while it swings forward, and is straight while it pushes back.
fn foreleg(phase: F64, effort: F64, at_rest: F64) -> Leg {
  folded = max((phase - 0.5).sin(), 0.0)
  Leg {
    swing: at_rest * (1.0 - effort) + effort * (0.36 * phase.cos() - 0.08 - 0.3 * folded),
    bend: effort * 0.95 * folded,
  }
}

fn hind_leg(phase: F64, effort: F64, at_rest: F64) -> Leg {
  folded = max(phase.sin(), 0.0)
  Leg {
    swing: at_rest * (1.0 - effort) + effort * (0.3 * phase.cos() - 0.04 + 0.1 * folded),
    bend: effort * -0.5 * folded,
  }
}

// The keeper can only work the front legs. The back ones are towed along on their skates.
pub fn keeper_trotting(phase: F64, effort: F64) -> Stance {
  var stance = trotting(phase, effort * 0.8, nod: 0.09 * effort * (2.0 * phase - 1.5).sin())
  stance.near.back = Leg { swing: 0.05 * effort * (1.0 + phase.sin()) }
  stance.far.back = Leg { swing: -0.16 + 0.05 * effort * phase.cos() }
  stance
}
