// Exact percentages, so that no rounding comes between what staff state and what is promised.

// The number of parts in 100%.
pub const whole = 100_000_000_000

type Points = Decimal(9)
pub type Parts = Int where 0 <= it <= whole

pub data Percent { parts: Parts }

pub Percent is Shown {
  fn text(self) -> Text { "{Points.units(@parts).text().without_trailing_zeros()}%" }
}

pub Percent is FromText {
  misfit = "must be from 0% to 100%, with the % sign and at most 9 decimal places"

  // The sign is required, since a bare 0.05 could mean either 5% or 0.05%.
  fn read(text: Str) -> Percent? {
    points = try Points.read(try text.strip_suffix("%"))
    Percent { parts: try Parts.of(points.units) }
  }
}

test "a percentage is read exactly" {
  expect Percent.read("5%") == Percent { parts: whole / 20 }
  expect Percent.read("0.000000001%") == Percent { parts: 1 }
  expect Percent.read("100%") == Percent { parts: whole }
}

test "anything else is refused" {
  expect Percent.read(each("0.05", "", "%", "-1%", "100.1%", "0.0000000001%", "5 %")) is none
}

test "a percentage reads back as it's printed" (percent: Percent) {
  expect Percent.read("{percent}") == percent
}
