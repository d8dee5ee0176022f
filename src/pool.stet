// Finds the median strength of the readings in any range of load and resolution, without going
// through them all. That keeps a list quick when a sensor is read every few minutes.
import ./units { Hz, Load, MeasuredHz, Percent, Strength }

// What one reading says of one tone.
pub data Point { load: Load, resolution: MeasuredHz, strength: Strength }

pub data Window { lightest: Percent, heaviest: Percent, finest: Hz, coarsest: Hz }
  where lightest <= heaviest

pub fn Window.has(self, load: Load, resolution: MeasuredHz) -> Bool {
  @lightest <= load <= @heaviest and @finest <= resolution <= @coarsest
}

fn Point.is_in(self, window: Window) -> Bool { window.has(@load, @resolution) }

pub spec fn strengths_in(points: [Point], window: Window) -> [Strength] {
  points.filter(point => point.is_in(window)).map(point => point.strength)
}

// Going through this many points is quicker than splitting them.
const few = 128

// Counts the points in a window. They're in order of load, so that takes two binary searches if the
// window has all of their resolutions. For other windows, they're split into finer and coarser.
type Tally {
  points: List<Point>,
  finest: MeasuredHz,
  coarsest: MeasuredHz,
  halves: Box<(Tally, Tally)>?,
}
  claim is_by_load(@points)
  claim every point in @points { @finest <= point.resolution <= @coarsest }
  claim if @halves is some(halves) { is_permutation(halves.0.points + halves.1.points, @points) }

spec fn is_by_load(points: [Point]) -> Bool {
  every at, point in points {
    every earlier in 0..at { points[earlier].load <= point.load }
  }
}

fn Tally.of(take points: List<Point>) -> Tally {
  proved require is_by_load(points)
  claim result.points == points

  resolutions = points.map(point => point.resolution)
  (some(finest), some(coarsest)) = (resolutions.min(), resolutions.max())
    else return Tally { points, finest: 0, coarsest: 0, halves: none }
  if finest == coarsest or points.size <= few {
    return Tally { points, finest, coarsest, halves: none }
  }

  between = (finest.units + coarsest.units) / 2
  finer = Tally.of(points.filter(point => point.resolution.units <= between))
  coarser = Tally.of(points.filter(point => point.resolution.units > between))
  Tally { points, finest, coarsest, halves: Box.of((finer, coarser)) }
}

fn Tally.count(self, window: Window) -> Size {
  claim result == @points.count(point => point.is_in(window))

  if @coarsest < window.finest or window.coarsest < @finest { return 0 }
  has_all = window.finest <= @finest and @coarsest <= window.coarsest
  if not has_all and @halves is some(halves) {
    return halves.0.count(window) + halves.1.count(window)
  }

  start = @points.partition_point(point => point.load < window.lightest)
  end = @points.partition_point(point => point.load <= window.heaviest)
  if has_all { end - start } else { @points[start..end].count(point => point.is_in(window)) }
}

// Points in order of strength, split into a weaker and a stronger half. Counting a window's points
// in the weaker says which half has its median.
pub type Pool { pub readonly points: List<Point>, tally: Tally, halves: Box<(Pool, Pool)>? }
  claim is_by_strength(@points)
  claim is_permutation(@tally.points, @points)
  claim if @halves is some(halves) { halves.0.points + halves.1.points == @points }

spec fn is_by_strength(points: [Point]) -> Bool {
  every at, point in points {
    every earlier in 0..at { points[earlier].strength <= point.strength }
  }
}

pub fn Pool.of(take points: List<Point>) -> Pool {
  claim is_permutation(result.points, old points)

  points.sort_by_int(point => point.strength.units)
  Pool.of_sorted(points)
}

fn Pool.of_sorted(points: [Point]) -> Pool {
  proved require is_by_strength(points)
  claim result.points == points

  var by_load = copy points
  by_load.sort_by_int(point => point.load.units)
  tally = Tally.of(by_load)
  if points.size <= few { return Pool { points, tally, halves: none } }

  half = points.size / 2
  halves = (Pool.of_sorted(points[..half]), Pool.of_sorted(points[half..]))
  Pool { points, tally, halves: Box.of(halves) }
}

pub fn Pool.count(self, window: Window) -> Size {
  claim result == strengths_in(@points, window).size

  @tally.count(window)
}

// Returns the strength of one of the window's points, counting from the weakest at 0.
pub fn Pool.strength_at(self, position: Size, window: Window) -> Strength {
  proved require position < strengths_in(@points, window).size
  claim result == strengths_in(@points, window)[position]

  halves = @halves else return @points.filter(point => point.is_in(window))[position].strength
  weaker = halves.0.count(window)
  if position < weaker {
    halves.0.strength_at(position, window)
  } else {
    halves.1.strength_at(position - weaker, window)
  }
}
