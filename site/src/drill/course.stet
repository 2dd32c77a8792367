// Where everyone is at each moment of the drill. The keeper trots to the right past the zebras, and
// those that are fooled fall in behind. Distances are in the scene's own pixels.
import ../shapes/vector { ramp }

const speed = 290.0
const first_home = 760.0
const between_homes = 620.0
const run_out = 420.0
const between_followers = 345.0

// Nobody starts or stops dead, but changes speed over about this distance.
const easing = 160.0

// A zebra makes up its mind when the keeper is this near.
const judging_distance = 300.0

// Its remark stays up until the keeper is this far past where it stood.
const speaking_distance = 400.0

// There's one Bool for each zebra, in the order that they're passed.
pub data Course { are_fooled: List<Bool> }

// `effort` is from 0, for standing, to 1, for a full trot.
pub data Runner { x: F64, traveled: F64, effort: F64 }

pub fn home_of(position: Int) -> F64 { first_home + F64(position) * between_homes }

// The keeper goes on until the first few followers are clear of the last zebra's place.
pub fn Course.length(self) -> F64 {
  followers = min(@followers_before(@are_fooled.size), 3)
  home_of(@are_fooled.size - 1) + run_out + between_followers * F64(followers)
}

// The first zebra to be fooled follows closest, so this is also a follower's place in the line.
pub fn Course.followers_before(self, position: Int) -> Int {
  @are_fooled[..position].count(is_fooled => is_fooled)
}

pub fn Course.seconds(self) -> F64 { (@length() + easing / 2.0) / speed }

pub fn Course.keeper_at(self, seconds: F64) -> Runner {
  left = max(@seconds() - seconds, 0.0) * speed
  x = @length() - eased(left)
  Runner { x, traveled: x, effort: ramp(left, 0.0, easing) }
}

pub fn Course.zebra_at(self, position: Int, seconds: F64) -> Runner {
  home = home_of(position)
  if not @are_fooled[position] { return Runner { x: home, traveled: 0.0, effort: 0.0 } }

  keeper = @keeper_at(seconds)
  lead = keeper.x - home - between_followers * (F64(@followers_before(position)) + 0.6)
  traveled = eased(lead)
  Runner { x: home + traveled, traveled, effort: keeper.effort * ramp(lead, 0.0, easing) }
}

// How many of the zebras have given their verdict.
pub fn Course.judged_by(self, seconds: F64) -> Int {
  reached = @keeper_at(seconds).x + judging_distance
  List.filled_by(@are_fooled.size, home_of).count(home => home <= reached)
}

// The position of the zebra whose remark is showing.
pub fn Course.speaker_at(self, seconds: F64) -> Int? {
  latest = @judged_by(seconds) - 1
  if latest >= 0 and @keeper_at(seconds).x < home_of(latest) + speaking_distance {
    latest
  } else {
    none
  }
}

// This is 0 until `distance` is, and then curves up until it grows just as fast.
fn eased(distance: F64) -> F64 {
  if distance <= 0.0 { return 0.0 }
  if distance < easing { distance * distance / (2.0 * easing) } else { distance - easing / 2.0 }
}
