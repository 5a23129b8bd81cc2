// Judges whether a folder fails more often than the rest of its batch.

pub data Tally { reads: Size, failed: Size } where failed <= reads

pub type Finding = cluster | no_clear_cluster | nothing_to_compare

// How often a batch whose damage is evenly spread may be said to have a cluster.
const false_alarm_rate = 0.05

// Any of the batch's folders could have drawn attention by luck, so they share the false alarms.
pub fn judge(inside: Tally, outside: Tally, folders_in_batch: Size) -> Finding {
  if inside.reads == 0 or outside.reads == 0 { return :nothing_to_compare }
  is_unlikely = chance_by_luck(inside, outside) * F64(folders_in_batch) <= false_alarm_rate
  if is_unlikely { :cluster } else { :no_clear_cluster }
}

// Fisher's exact test: the chance that this many of the failures, or more, would fall inside the
// folder if every file were as likely to fail. It uses logarithms, as the counts of ways are huge.
fn chance_by_luck(inside: Tally, outside: Tally) -> F64 {
  reads = inside.reads + outside.reads
  failed = inside.failed + outside.failed
  var chance = 0.0
  for failed_inside in inside.failed..=min(failed, inside.reads) {
    log_ways =
      log_choose(inside.reads, failed_inside) + log_choose(outside.reads, failed - failed_inside)
    chance += (log_ways - log_choose(reads, failed)).exp()
  }

  chance
}

fn log_choose(n: Int, k: Int) -> F64 { log_factorial(n) - log_factorial(k) - log_factorial(n - k) }

fn log_factorial(n: Int) -> F64 {
  require n >= 0

  F64(n + 1).ln_gamma()
}
