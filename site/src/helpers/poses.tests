// Poses for tests to bend the cloth into.
import math { pi }
import random
import ../shapes/pose { Pose, keeper_trotting, trotting }

// Either side of the keeper or of a zebra, at any moment of the trot.
pub fn any_pose(edit rng: random.Rng) -> Pose {
  (phase, effort) = (rng.float() * 2.0 * pi, min(rng.float() * 2.0, 1.0))
  stance = if rng.below(2) == 0 {
    keeper_trotting(phase, effort)
  } else {
    trotting(phase, effort, nod: rng.float() * 0.5 - 0.05)
  }

  if rng.below(2) == 0 { stance.near } else { stance.far }
}
