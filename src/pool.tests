import random
import ./units { MmPerSecond }

// Pools are often larger than `few`, and a small spread makes ties common.
test "a pool gives a window's strengths in order" (seed: Int) {
  var rng = random.new(seed), points = List<Point>()
  spread = each(1, 3, 1000)
  for _ in 0..rng.below(300) {
    points.push(Point {
      load: Percent.units(rng.below(40)),
      resolution: Hz.units(rng.below(spread)),
      strength: MmPerSecond.units(rng.below(100)),
    })
  }

  pool = Pool.of(points)
  for _ in 0..8 {
    (lightest, finest) = (Percent.units(rng.below(50) - 10), Hz.units(rng.below(spread + 1)))
    heaviest = lightest + Percent.units(rng.below(50))
    coarsest = finest + Hz.units(rng.below(spread))
    window = Window { lightest, heaviest, finest, coarsest }
    expected = points
      .filter(
        point => lightest <= point.load <= heaviest and finest <= point.resolution <= coarsest
      )
      .map(point => point.strength)
      .sorted()
    expect List.filled_by(pool.count(window), at => pool.strength_at(at, window)) == expected
  }
}
