// The list of files to ask the supplier for again, which is itself a manifest.
import ./destination { Destination, Input }
import ./examine { Examined }
import ./faults { Fault }
import ./manifest { Batch, File }
import ./report

const header = "batch,path,size,crc32,problem\n"

pub type ResendList { pub readonly destination: Destination, text: Text }

pub fn ResendList.new(file: Path, manifest: Input, delivery: Input) -> ResendList {
  ResendList { destination: Destination(file, manifest, delivery), text: header }
}

pub fn ResendList.add(edit self, batch: Batch, examined: Examined) {
  @text.add(text_of(batch, examined))
}

pub fn ResendList.rehearse(self) { @destination.rehearse() }
pub fn ResendList.save(self) { @destination.save(@text) }

// One batch's part of the list.
fn text_of(batch: Batch, examined: Examined) -> Text {
  var writer = report.list_writer()
  for row in rows(batch, examined) {
    file = row.file
    writer.write_row([
      batch.name,
      file.path,
      "{file.size}",
      file.checksum.hex(8),
      report.describe(row.fault),
    ])
  }

  writer.take_text()
}

data Row { file: File, fault: Fault }

spec fn has_failed(file: File, examined: Examined) -> Bool {
  any failure in examined.failures() { failure.path == file.path }
}

// Returns the batch's files that failed, as the manifest has them, in the order of their paths.
fn rows(batch: Batch, examined: Examined) -> List<Row> {
  // There's a row for each of the batch's files that failed, and for no other.
  claim is_permutation(
    result.map(row => row.file),
    batch.files.filter(file => has_failed(file, examined)),
  )

  claim every row in result {
    any failure in examined.failures() {
      failure.path == row.file.path and failure.fault == row.fault
    }
  }

  claim every at in 1..result.size { result[at - 1].file.path <= result[at].file.path }

  var faults = Map<Text, Fault>()
  failures = examined.failures()
  for done, failure in failures {
    invariant every path: Text {
      faults.has(path) == any earlier in failures[..done] { earlier.path == path }
    }

    invariant every path, fault in faults {
      any earlier in failures { earlier.path == path and earlier.fault == fault }
    }

    faults[failure.path] = failure.fault
  }

  var failed = batch.files.filter(file => faults.has(file.path))
  failed.sort_by(file => file.path[..])
  listed = failed.map(file => Row { file, fault: faults[file.path] })
  prove listed.map(row => row.file) == failed
  listed
}
