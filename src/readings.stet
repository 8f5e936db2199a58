// One pull's brake and readings. The sheet keeps those of many pulls together, and this is the one
// way to get at them.
import ./rounded { Figure, Rounded }
import ./setup { Haul }
import ./sweep { Rows }
import ./vector { width }

// One line of a pull's table. The feed is the same on every line: it's the brake if the pull is
// braked, and otherwise the back tension.
pub data Reading { feed: Figure, winch: Figure, highest: Figure }

// Each group is for `width` of the job's frictions, and has the pull at `position`.
pub type PullReadings { pub readonly haul: Haul, pub readonly groups: [Rounded], position: Size }

pub inline fn PullReadings.new(haul: Haul, groups: [Rounded], position: Size) -> PullReadings {
  PullReadings { haul, groups, position }
}

// Takes the friction's position among the job's.
pub inline fn PullReadings.at(self, friction: Size) -> Reading {
  (group, lane) = (@groups[friction / width], friction % width)
  rows = @rows_in(group)
  Reading {
    feed: group.figure(rows.feed + lane),
    winch: group.figure(rows.winch + lane),
    highest: group.figure(rows.highest + lane),
  }
}

// Returns where the pull's figures start in one of the groups, for reading whole rows at once.
pub inline fn PullReadings.rows_in(self, group: Rounded) -> Rows { group.rows[@position] }

// Starts to bring the pull's figures into the cache.
pub inline fn PullReadings.prefetch(self) {
  for group in @groups { group.prefetch(@rows_in(group)) }
}
