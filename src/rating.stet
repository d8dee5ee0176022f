// Rates a peak by its severity and its growth.
import ./plant { Limits, Settings }
import ./units { Level, Strength }

// From best to worst.
pub type Grade = normal | growing | alert | danger

pub type Score = Decimal(2)

pub data Rating { grade: Grade, score: Score }

// The grade comes first, so that no growth from a tiny start can outrank a peak at its danger
// level.
pub fn Rating.key(self) -> (Int, Int) { (Int(@grade), @score.units) }

// Growth is measured from no lower than the least peak, since growth from noise is any size at all.
pub fn growth_base(baseline: Strength, settings: Settings) -> Level {
  max(baseline, settings.min_peak)
}

// Returns the growth in whole percent, rounded toward zero.
pub fn growth_percent(strength: Strength, baseline: Strength, settings: Settings) -> Int {
  claim if strength <= baseline { result <= 0 }
  claim if strength >= baseline { result >= 0 }

  // Clear of the noise, it's the true percentage.
  claim if baseline >= settings.min_peak {
    result == 100 * (strength.units - baseline.units) / baseline.units
  }

  // The percentage that's shown agrees with the grade.
  claim (result >= settings.growing_percent)
    == (100 * strength.units
      >= (100 + settings.growing_percent) * max(baseline, settings.min_peak).units)

  // A peak can be under the least peak if an alert level is, and that mustn't look like a fall.
  if max(strength, baseline) < settings.min_peak { return 0 }

  base = growth_base(baseline, settings)
  100 * (strength - base).units / base.units
}

pub fn rate(strength: Strength, baseline: Strength?, limits: Limits, settings: Settings) -> Rating {
  claim (result.grade is :danger) == (strength >= limits.danger)
  claim (result.grade is :alert) == (limits.alert <= strength < limits.danger)
  claim (result.grade is :growing)
    == (strength < limits.alert
      and baseline is some(before)
      and 100 * strength.units
        >= (100 + settings.growing_percent) * max(before, settings.min_peak).units)

  // The score is severity times growth, or severity alone, rounded down to a hundredth.
  spec from = min(strength, max(baseline else strength, settings.min_peak)).units
  claim if strength > 0 {
    result.score.units == 100 * strength.units * strength.units / (limits.alert.units * from)
  }

  base = baseline.map(before => growth_base(before, settings))
  is_growing = base is some(level) and strength * 100 >= level * (100 + settings.growing_percent)
  grade: Grade = if strength >= limits.danger {
    :danger
  } else if strength >= limits.alert {
    :alert
  } else if is_growing {
    :growing
  } else {
    :normal
  }

  Rating { grade, score: score(strength, base, limits.alert) }
}

// Severity times growth: (strength / alert) × (strength / base). A peak that hasn't grown, or has
// nothing to compare with, scores its severity alone.
fn score(strength: Strength, base: Level?, alert: Level) -> Score {
  severity = 100 * strength.units
  grown = if base is some(level) and strength > level {
    severity * strength.units / level.units
  } else {
    severity
  }

  Score.units(grown / alert.units)
}

pub proof fn stronger_never_rates_lower(
  weak: Strength,
  strong: Strength,
  baseline: Strength?,
  limits: Limits,
  settings: Settings,
) {
  require weak <= strong
  claim rate(weak, baseline, limits, settings).key()
    <= rate(strong, baseline, limits, settings).key()
}

// Any baseline rates a peak no lower than none does.
pub proof fn more_growth_never_rates_lower(
  strength: Strength,
  high: Strength?,
  low: Strength?,
  limits: Limits,
  settings: Settings,
) {
  require if high is some(above) { low is some(below) and below <= above }
  claim rate(strength, high, limits, settings).key() <= rate(strength, low, limits, settings).key()
}

// The list's claims and its code both go by `key`, so this says what that order means.
pub proof fn grade_then_score_decides(a: Rating, b: Rating) {
  spec is_worse_grade = match a.grade {
    :danger => b.grade is :alert | :growing | :normal
    :alert => b.grade is :growing | :normal
    :growing => b.grade is :normal
    :normal => false
  }

  claim (a.key() > b.key()) == (is_worse_grade or (a.grade == b.grade and a.score > b.score))
}
