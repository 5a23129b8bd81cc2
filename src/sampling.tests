import ./manifest { File }

fn percent(text: Str) -> Percent {
  Percent.read(text) else panic("a test gives a valid percentage")
}

// Returns the sample size and the allowance.
fn plan_at(files: Size, damage: Str, risk: Str, tolerate: Str, supplier_risk: Str) -> (Int, Int)? {
  terms = Terms { damage: percent(damage), risk: percent(risk) }
  tolerance = Tolerance { rate: percent(tolerate), risk: percent(supplier_risk) }
  tolerant_plan(files, terms, tolerance).map(plan => (plan.sample_size, plan.allowance))
}

// The answers were worked out apart from this program, with exact fractions.
test plan_at {
  1, "1%", "5%", "0.1%", "5%"             => (1, 0)
  999, "1%", "5%", "0.1%", "5%"           => (258, 0)  // 0.1% of 999 files is none.
  1_000, "1%", "5%", "0.1%", "5%"         => (393, 1)
  10_000, "1%", "5%", "0.1%", "5%"        => (615, 2)
  1_000_000, "1%", "5%", "0.1%", "5%"     => (628, 2)
  10_000, "1%", "5%", "0.5%", "5%"        => (2_437, 17)
  10_000, "1%", "5%", "0.9%", "5%"        => none
  10_000, "1%", "5%", "0%", "0%"          => (294, 0)
  10_000, "1%", "0%", "0.1%", "0%"        => (9_911, 10)
  1_000_000, "50%", "0%", "40%", "5%"     => none
  100, "1%", "5%", "0.5%", "5%"           => (95, 0)  // Our chance is exactly 5%.
  100, "1%", "4.999999999%", "0.5%", "5%" => (96, 0)
  100, "50%", "5%", "1%", "5%"            => (5, 0)  // The supplier's is exactly 5%.
  100, "50%", "5%", "1%", "4.999999999%"  => (8, 1)
  100, "99%", "5%", "50%", "0%"           => (52, 50)
  100, "99%", "5%", "51%", "0%"           => none
}

type FewFiles = Int where 1 <= it <= 9
type Twentieths = Int where 0 <= it < 20

// Each bit of a number stands for a file, and the damaged files are the lowest bits.
fn count_accepted(files: FewFiles, damaged: Int, plan: Plan) -> Int {
  var count = 0
  for sample in 0..(1 << files) {
    failed = u64(sample % (1 << damaged)).count_ones()
    if u64(sample).count_ones() == plan.sample_size and failed <= plan.allowance { count += 1 }
  }

  count
}

// True if the plan meets both risks, for every amount of damage that a batch could have.
fn is_fair_to_both(files: FewFiles, plan: Plan, terms: Terms, tolerance: Tolerance) -> Bool {
  all = count_accepted(files, 0, plan)
  for damaged in 0..=files {
    accepted = count_accepted(files, damaged, plan)
    is_bad = damaged * whole >= terms.damage.parts * files
    is_good = damaged * whole <= tolerance.rate.parts * files
    if is_bad and accepted * whole > terms.risk.parts * all { return false }
    if is_good and (all - accepted) * whole > tolerance.risk.parts * all { return false }
  }

  true
}

test "the plan is the only one of the first size that works when every sample is tried" (
  files: FewFiles,
  rates: [Twentieths; 2],
  risks: [Twentieths; 2],
) {
  step = whole / 20
  terms = Terms {
    damage: Percent { parts: (max(rates[0], rates[1]) + 1) * step },
    risk: Percent { parts: risks[0] * step },
  }

  tolerance = Tolerance {
    rate: Percent { parts: min(rates[0], rates[1]) * step },
    risk: Percent { parts: risks[1] * step },
  }

  var fair = List<Plan>(), sample_size = 0
  while fair.is_empty() {
    for allowance in 0..=sample_size {
      plan = Plan { sample_size, allowance }
      if is_fair_to_both(files, plan, terms, tolerance) { fair.push(plan) }
    }

    sample_size += 1
  }

  expect fair.size == 1 and tolerant_plan(files, terms, tolerance) == fair[0]
}

test "a batch for which the rates are too close is named" {
  files = List.filled_by(100, number => File { path: "{number}", size: 0, checksum: 0 })
  tolerance = Tolerance { rate: percent("51%"), risk: percent("0%") }
  terms = Terms { damage: percent("99%"), risk: percent("5%"), tolerance }
  expect plan_for(Batch { name: "courier", files }, terms) fails TooClose { batch: "courier" }
}
