// The list of files to ask the supplier for again.
import ./examine { Examined }
import ./faults { Fault }
import ./manifest { Batch, File }

pub data Row { file: File, fault: Fault }

// Returns the batch's files that failed, as the manifest has them, in the order of their paths.
pub fn rows(batch: Batch, examined: Examined) -> List<Row> {
  var faults = Map<Text, Fault>()
  for failure in examined.failures() { faults[failure.path] = failure.fault }

  var failed =
    batch.files.filter_map(file => faults.get(file.path).map(fault => Row { file, fault }))
  failed.sort_by(row => row.file.path[..])
  failed
}
