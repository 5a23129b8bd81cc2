// Accepts or rejects a batch.
import io
import ./contents
import ./draw { Draw }
import ./faults { Failure, are_among }
import ./inventory { Inventory }
import ./open_files { never_ran_out_of_files }

// How many files were read to reach the verdict, which are the first of the draw, and those of
// them that failed, in the order read.
pub data Sampled { reads: Size, failures: List<Failure> }

pub type Verdict = accepted(Sampled) | failed_inventory(List<Failure>) | failed_sample(Sampled)

pub fn Verdict.reads(self) -> Size {
  match self {
    :accepted(sampled) | :failed_sample(sampled) => sampled.reads
    :failed_inventory(_) => 0
  }
}

pub fn Verdict.failed_reads(self) -> [Failure] {
  match self {
    :accepted(sampled) | :failed_sample(sampled) => sampled.failures
    :failed_inventory(_) => []
  }
}

spec fn is_complete(draw: Draw, stock: Inventory) -> Bool {
  every file in draw.batch.files { not stock.faults.has(file.path) }
}

spec fn failures_so_far() -> Int {
  contents.verify.calls.count(call => call.result is some(some(_)))
}

spec fn passes_so_far() -> Int { contents.verify.calls.size - failures_so_far() }

pub fn decide(delivery: io.Folder, draw: Draw, stock: Inventory) -> Verdict {
  // It reads the sample's files in order, each once, and no other file in place of one.
  claim before contents.verify(_, file) {
    contents.verify.calls.size < draw.plan.sample_size
      and file == draw.batch.files[contents.verify.calls.size]
  }

  claim if succeeds { contents.verify.calls.size == result.reads() }
  claim if succeeds { failures_so_far() == result.failed_reads().size }

  // It reads nothing more once the verdict is settled.
  claim before contents.verify(_, _) {
    is_complete(draw, stock)
      and failures_so_far() <= draw.plan.allowance
      and passes_so_far() < draw.plan.sample_size - draw.plan.allowance
  }

  // There's no verdict exactly when a read stops the check, and no file is read after that one.
  claim fails == (contents.verify failed _)
  claim before contents.verify(_, _) { contents.verify never failed }
  claim if succeeds { never_ran_out_of_files() }

  // The batch is accepted exactly when the rest of its sample couldn't exceed the allowance.
  claim if succeeds {
    (result is :accepted(_))
      == (is_complete(draw, stock)
        and passes_so_far() >= draw.plan.sample_size - draw.plan.allowance)
  }

  // It's rejected only for a name or a size, or for more failures than the allowance.
  claim if succeeds {
    (result is :accepted(_))
      == (is_complete(draw, stock) and failures_so_far() <= draw.plan.allowance)
  }

  claim if succeeds { are_among(result.failed_reads(), draw.batch.files) }
  claim if succeeds and result is :failed_inventory(failures) {
    are_among(failures, draw.batch.files)
  }

  known = stock.failures_among(draw.batch.files)
  if not known.is_empty() { return :failed_inventory(known) }

  var sampled = Sampled { reads: 0, failures: [] }
  while sampled.reads - sampled.failures.size < draw.plan.sample_size - draw.plan.allowance {
    invariant contents.verify.calls.size == sampled.reads
    invariant failures_so_far() == sampled.failures.size <= draw.plan.allowance

    file = draw.sample()[sampled.reads]
    sampled.reads += 1
    if contents.verify(delivery, file) is some(fault) {
      sampled.failures.push(Failure { path: file.path, fault })
      if sampled.failures.size > draw.plan.allowance { return :failed_sample(sampled) }
    }
  }

  :accepted(sampled)
}
