// Who takes part in one drill.
import ../shapes/hide { Hide }
import ../stripes/design { Design, Percent }
import ./course { Course }
import ./herd { Zebra }
import ./likeness { enough_to_fool, remark_on }

// The drill would drag if the keeper passed the whole of a large herd.
pub const most_watchers = 6

pub data Watcher { zebra: Zebra, hide: Frozen<Hide>, likeness: Percent }

pub fn Watcher.is_fooled(self) -> Bool { @likeness >= enough_to_fool }
pub fn Watcher.remark(self) -> Str { remark_on(@likeness) }

pub data Lineup { design: Design, costume: Frozen<Hide>, watchers: List<Watcher> }

pub fn Lineup.course(self) -> Course {
  Course { are_fooled: @watchers.map(watcher => watcher.is_fooled()) }
}
