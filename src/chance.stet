// The exact chance that a sample has no more damaged files than it allows.
//
// It's worked out as the sample grows by a file at a time, since each chance follows from the one
// before in a few multiplications.
import big { Integer }
import ./odds { draws, draws_are_positive }
import ./percent { Percent, whole }

part proofs/chance, proofs/trends

// The number of ways to choose `count` of `places` places.
spec fn choices(places: Int, count: Int) -> Int {
  claim result >= 0

  if count < 0 or count > places { return 0 }
  if count == 0 { 1 } else { choices(places - 1, count - 1) + choices(places - 1, count) }
}

// The number of ways to draw a sample in which exactly `failed` files are damaged.
spec fn failing_exactly(files: Int, damaged: Int, sample: Int, failed: Int) -> Int {
  claim result >= 0

  choices(sample, failed) * draws(damaged, failed) * draws(files - damaged, sample - failed)
}

// The number of ways to draw a sample in which at most `allowance` files are damaged.
pub spec fn passing(files: Int, damaged: Int, sample: Int, allowance: Int) -> Int {
  claim result >= 0

  if allowance < 0 { return 0 }
  passing(files, damaged, sample, allowance - 1)
    + failing_exactly(files, damaged, sample, allowance)
}

// True if the samples that pass are at most `risk` of all samples.
pub spec fn seldom_passes(
  files: Int,
  damaged: Int,
  sample: Int,
  allowance: Int,
  risk: Percent,
) -> Bool {
  passing(files, damaged, sample, allowance) * whole <= risk.parts * draws(files, sample)
}

// True if the samples that don't pass are at most `risk` of all samples.
pub spec fn seldom_fails(
  files: Int,
  damaged: Int,
  sample: Int,
  allowance: Int,
  risk: Percent,
) -> Bool {
  (draws(files, sample) - passing(files, damaged, sample, allowance)) * whole
    <= risk.parts * draws(files, sample)
}

// These are in proportion to the numbers of all samples, of those that pass, and of those that
// pass with none of their allowance to spare.
data Shares { all: Integer, passing: Integer, at_limit: Integer }

// True if a/b is c/d.
spec fn same_ratio(a: Int, b: Int, c: Int, d: Int) -> Bool { a * d == c * b }

spec fn Shares.stand_for(self, files: Int, damaged: Int, sample: Int, allowance: Int) -> Bool {
  all = draws(files, sample)
  passed = passing(files, damaged, sample, allowance)
  at_limit = failing_exactly(files, damaged, sample, allowance)
  @all.value() > 0
    and same_ratio(@passing.value(), @all.value(), passed, all)
    and same_ratio(@at_limit.value(), @all.value(), at_limit, all)
}

pub type Chance {
  pub readonly files: Size,
  pub readonly damaged: Size,
  pub readonly sample: Size,
  pub readonly allowance: Size,
  shares: Shares,
}
  claim @damaged <= @files and @allowance <= @sample <= @files
  claim @shares.stand_for(@files, @damaged, @sample, @allowance)

// Starts from the empty sample, which always passes.
pub fn Chance.new(files: Size, damaged: Size) -> Chance {
  require damaged <= files

  one = Integer.from_int(1)
  shares = Shares { all: one, passing: one, at_limit: one }
  Chance { files, damaged, sample: 0, allowance: 0, shares }
}

// Returns the chance for a sample of one more file, which may also allow one more to fail.
pub fn Chance.next(self, allows_more: Bool) -> Chance {
  require @sample < @files
  claim result.files == @files and result.damaged == @damaged and result.sample == @sample + 1
  claim result.allowance == @allowance + if allows_more { 1 } else { 0 }

  // What a sample that's at its limit leaves in the batch.
  left = @files - @sample
  damaged_left = @damaged - @allowance
  sound_left = left - damaged_left

  // To be at the new limit, it has to draw a damaged file if that's higher, or else a sound one.
  (of_that_kind_left, of_that_kind_drawn) = if allows_more {
    (damaged_left, @allowance + 1)
  } else {
    (sound_left, @sample - @allowance + 1)
  }

  // Each share is multiplied by `of_that_kind_drawn`, to spare `at_limit` a division by it.
  at_limit = @shares.at_limit.mul_int((@sample + 1) * of_that_kind_left)
  within_old_limit = @shares.passing.mul_int(left * of_that_kind_drawn)
    .sub(@shares.at_limit.mul_int(damaged_left * of_that_kind_drawn))
  shares = Shares {
    all: @shares.all.mul_int(left * of_that_kind_drawn),
    passing: if allows_more { within_old_limit.add(at_limit) } else { within_old_limit },
    at_limit,
  }

  proof shares_after_a_draw(self, allows_more, shares)
  Chance {
    files: @files,
    damaged: @damaged,
    sample: @sample + 1,
    allowance: @allowance + if allows_more { 1 } else { 0 },
    shares: shares.canceled(left * of_that_kind_drawn),
  }
}

// Cancels what the shares have in common with a factor of `all`. Without this they'd grow with
// every file, and a large sample would take time in proportion to its square.
fn Shares.canceled(self, factor: Int) -> Shares {
  claim every files: Int, damaged: Int, sample: Int, allowance: Int {
    if @stand_for(files, damaged, sample, allowance) {
      result.stand_for(files, damaged, sample, allowance)
    }
  }

  common =
    @passing.magnitude.gcd(@at_limit.magnitude.gcd(Integer.from_int(factor).magnitude)).to_integer()
  Shares {
    all: exact_quotient(@all, common),
    passing: exact_quotient(@passing, common),
    at_limit: exact_quotient(@at_limit, common),
  }
}

fn exact_quotient(number: Integer, divisor: Integer) -> Integer {
  claim divisor.value() != 0 and result.value() * divisor.value() == number.value()

  division = number.div_rem_truncated(divisor) else panic("a common factor isn't 0")
  if not division.remainder.is_zero() { panic("a common factor leaves no remainder") }
  take division.quotient
}

pub fn Chance.passes_at_most(self, risk: Percent) -> Bool {
  claim result == seldom_passes(@files, @damaged, @sample, @allowance, risk) by {
    shares_compare_alike(self, risk.parts)
  }

  @shares.passing.mul_int(whole).compare(@shares.all.mul_int(risk.parts)) <= 0
}

pub fn Chance.fails_at_most(self, risk: Percent) -> Bool {
  claim result == seldom_fails(@files, @damaged, @sample, @allowance, risk) by {
    shares_compare_alike(self, whole - risk.parts)
  }

  @shares.passing.mul_int(whole).compare(@shares.all.mul_int(whole - risk.parts)) >= 0
}
