// Judges whether a folder fails more often than the rest of its batch.

pub data Tally { reads: Size, failed: Size } where failed <= reads

pub type Finding = cluster | no_clear_cluster | nothing_to_compare

// A folder's reads beside those elsewhere in its batch, and what they show.
pub data Comparison { folder: Text, inside: Tally, outside: Tally, finding: Finding }

// How often a batch whose damage is evenly spread may be said to have a cluster.
const false_alarm_rate = 0.05

// `surveyed` is the folder's part of the `survey` of the whole batch, and `closer` is what was read
// in it afterward. Closer reads aren't a fair picture of elsewhere, so there only the survey
// counts.
pub fn compare(
  folder: Str,
  survey: Tally,
  surveyed: Tally,
  candidates: Size,
  closer: Tally = Tally { reads: 0, failed: 0 },
) -> Comparison {
  claim result.folder == folder
  claim result.finding == judge(result.inside, result.outside, candidates)

  inside = Tally { reads: surveyed.reads + closer.reads, failed: surveyed.failed + closer.failed }
  outside = Tally { reads: survey.reads - surveyed.reads, failed: survey.failed - surveyed.failed }
  Comparison { folder, inside, outside, finding: judge(inside, outside, candidates) }
}

// `candidates` is how many folders could have drawn attention by luck. They share the false alarms.
pub fn judge(inside: Tally, outside: Tally, candidates: Size) -> Finding {
  if inside.reads == 0 or outside.reads == 0 { return :nothing_to_compare }
  is_unlikely = chance_by_luck(inside, outside) * F64(candidates) <= false_alarm_rate
  if is_unlikely { :cluster } else { :no_clear_cluster }
}

// Fisher's exact test: the chance that this many of the failures, or more, would fall inside the
// folder if every file were as likely to fail. It uses logarithms, as the counts of ways are huge.
fn chance_by_luck(inside: Tally, outside: Tally) -> F64 {
  reads = inside.reads + outside.reads
  failed = inside.failed + outside.failed
  var chance = 0.0
  for failed_inside in inside.failed..=min(failed, inside.reads) {
    log_ways =
      log_choose(inside.reads, failed_inside) + log_choose(outside.reads, failed - failed_inside)
    chance += (log_ways - log_choose(reads, failed)).exp()
  }

  chance
}

fn log_choose(n: Int, k: Int) -> F64 { log_factorial(n) - log_factorial(k) - log_factorial(n - k) }

fn log_factorial(n: Int) -> F64 {
  require n >= 0

  F64(n + 1).ln_gamma()
}
