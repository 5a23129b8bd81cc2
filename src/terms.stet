// The rates and the risks that staff state.
import ./percent { Percent, whole }

pub type Risk = Percent where it.parts < whole, "must be below 100%"

// The damage rate that staff accept, and the supplier's risk that such a batch is rejected.
pub data Tolerance { rate: Percent, risk: Risk }

// What staff state: the damage rate that they can't tolerate, and the risk of missing it.
pub data Terms { damage: Percent, risk: Risk, tolerance: Tolerance? = none }
  where if tolerance is some(given) { given.rate.parts < damage.parts } else { true }
