// Adds up the batches' results, for the report's last lines and the exit code.
import ./examine { Examined }

pub data Totals {
  accepted: Size = 0,
  rejected: Size = 0,
  failed_in_accepted: Size = 0,
  sample_reads: Int = 0,
  follow_up_reads: Int = 0,
}

pub fn Totals.add(edit self, examined: Examined) {
  if examined.verdict is :accepted(_) {
    @accepted += 1
    @failed_in_accepted += examined.failures().size
  } else {
    @rejected += 1
  }

  @sample_reads += examined.verdict.reads()
  if examined.follow_up is some(found) { @follow_up_reads += found.reads }
}
