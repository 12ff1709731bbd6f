// The desk's units. They're exact, so no rounding can hide a cut that's too large.
import json { Json }
import sql { Row }

// Whole millimetres down the borehole. 100 km is far deeper than any has been drilled.
pub type Depth = Int where 0 <= it <= 100_000_000

// The depths from the top to just before the bottom. So intervals that only touch share no depth.
pub data Interval is Json, Row { top_mm: Depth, bottom_mm: Depth }
  where top_mm < bottom_mm, "top_mm must be less than bottom_mm"

// A part of the cross section, to four places. No sample can be more than half.
pub type Fraction = Decimal(4) where 0 < it <= 0.5

pub fn Interval.contains(self, other: Interval) -> Bool {
  @top_mm <= other.top_mm and other.bottom_mm <= @bottom_mm
}

// Returns the shortest interval that contains both.
pub fn Interval.stretched_over(self, other: Interval) -> Interval {
  Interval { top_mm: min(@top_mm, other.top_mm), bottom_mm: max(@bottom_mm, other.bottom_mm) }
}
