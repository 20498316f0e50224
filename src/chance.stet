// Shares as percentages, and their 95% Wilson score intervals. It uses whole numbers only, since an
// interval can end on an exact half, as that of 396 in 1,375 does, and a float might round it down.

// At most, a share is of every season of every run.
type Count = Int where 0 <= it <= 100_000 * 100_000

pub data Share { part: Count, whole: Count } where part <= whole and whole > 0

// A percentage as it's shown.
pub data Percentage { tenths: Int } where 0 <= tenths <= 1000

pub Percentage is Shown {
  fn text(self) -> Text { "{@tenths / 10}.{@tenths % 10}%" }
}

pub fn Share.percentage(self) -> Percentage {
  // A rare loss is never shown as a certainty, nor a rare survival as hopeless.
  claim (result.tenths == 0) == (@part == 0) and (result.tenths == 1000) == (@part == @whole)
  claim if 0 < @part < @whole {
    result.tenths == ((2000 * @part + @whole) / (2 * @whole)).clamp(1, 999)
  }

  if @part == 0 { return Percentage { tenths: 0 } }
  if @part == @whole { return Percentage { tenths: 1000 } }
  round(point => point * @whole <= 2000 * @part)
}

// The interval's lower end.
pub fn Share.low(self) -> Percentage {
  claim result.tenths <= @percentage().tenths
  claim (result.tenths == 0) == (@part == 0) and result.tenths < 1000

  if @part == 0 { return Percentage { tenths: 0 } }
  round(point => point * @whole <= 2000 * @part and @misfit(point) >= 0)
}

// The interval's upper end.
pub fn Share.high(self) -> Percentage {
  claim result.tenths >= @percentage().tenths
  claim (result.tenths == 1000) == (@part == @whole) and result.tenths > 0

  if @part == @whole { return Percentage { tenths: 1000 } }
  round(point => point * @whole <= 2000 * @part or @misfit(point) <= 0)
}

// A chance in 2,000ths, so that the odd ones are halfway between two tenths of a percent.
type Point = Int where 0 <= it <= 2000

// Rounds a value that's neither none nor all, and so never to 0.0% or 100.0%. Halves go up.
fn round(reaches: fn(Point) -> Bool) -> Percentage {
  var tenths = 1
  while tenths < 999 and reaches(2 * tenths + 1) { tenths += 1 }
  Percentage { tenths }
}

// The interval has the chances p for which (part - whole p)² <= z² whole p (1 - p), where z is
// 1.96. This is positive for a point outside it, and 0 at its ends.
fn Share.misfit(self, point: Point) -> i128 {
  gap = i128(2000 * @part - point * @whole)
  100 * 100 * gap * gap - 196 * 196 * i128(@whole * point * (2000 - point))
}
