// Accepts or rejects a batch.
import io
import ./contents
import ./draw { Draw }
import ./faults { Failure, never_ran_out_of_files }
import ./inventory { Inventory }

pub type Verdict =
  | accepted
  | failed_inventory(List<Failure>)
  | failed_sample(passed_first: Size, Failure)

// How many files were read to reach the verdict. They're the first of the draw.
pub fn Verdict.reads(self, draw: Draw) -> Int {
  match self {
    :accepted => draw.sample_size
    :failed_inventory(_) => 0
    :failed_sample(passed_first, _) => passed_first + 1
  }
}

spec fn is_complete(draw: Draw, stock: Inventory) -> Bool {
  every file in draw.batch.files { not stock.faults.has(file.path) }
}

pub fn decide(delivery: io.Folder, draw: Draw, stock: Inventory) -> Verdict {
  // It reads the sample's files in order, each once, and no other file in place of one.
  claim before contents.verify(_, file) {
    contents.verify.calls.size < draw.sample_size
      and file == draw.batch.files[contents.verify.calls.size]
  }

  claim if succeeds { contents.verify.calls.size == result.reads(draw) }
  claim if succeeds and result is :accepted { contents.verify.calls.size == draw.sample_size }

  // It reads nothing more once a file has failed.
  claim before contents.verify(_, _) {
    is_complete(draw, stock) and every contents.verify(_, _) returned fault { fault is none }
  }

  // There's no verdict exactly when a read stops the check, and no file is read after that one.
  claim fails == (contents.verify failed _)
  claim before contents.verify(_, _) { contents.verify never failed }
  claim if succeeds { never_ran_out_of_files() }

  // The batch is accepted exactly when nothing failed.
  claim if succeeds {
    (result is :accepted)
      == (is_complete(draw, stock) and every contents.verify(_, _) returned fault { fault is none })
  }

  known = stock.failures_among(draw.batch.files)
  if not known.is_empty() { return :failed_inventory(known) }

  for position, file in draw.sample() {
    if contents.verify(delivery, file) is some(fault) {
      return :failed_sample(position, Failure { path: file.path, fault })
    }
  }

  :accepted
}
