// The list of files to ask the supplier for again.
import file_details
import io
import ./examine { Examined }
import ./faults { Fault }
import ./manifest { Batch, File }
import ./workers

pub data Row { file: File, fault: Fault }

// Returns the batch's files that failed, as the manifest has them, in the order of their paths.
pub fn rows(batch: Batch, examined: Examined) -> List<Row> {
  var faults = Map<Text, Fault>()
  for failure in examined.failures() { faults[failure.path] = failure.fault }

  var failed =
    batch.files.filter_map(file => faults.get(file.path).map(fault => Row { file, fault }))
  failed.sort_by(row => row.file.path[..])
  failed
}

pub type Unsaved = in_delivery(file: Text) | refused(io.Error)

pub Unsaved is Shown {
  fn text(self) -> LogLine {
    match self {
      :in_delivery(file) => "{file} is in the delivery, which a check never changes"
      :refused(error) => "{error}"
    }
  }
}

// Replaces the file whole, or else leaves it as it was.
pub fn save(file: Path, delivery: Path, list: Str) {
  replace_file(file, delivery, add => add(list))
}

type Abandoned {}

// Finishing a save opens one more file than beginning it, and printing to a pipe keeps one open.
const files_opened_later = 2

// Begins a save and abandons it, so that a FILE that won't do is refused before hours of reading.
// Keeping that save open instead would leave its hidden file behind after a Ctrl-C.
pub fn rehearse(file: Path, delivery: Path) {
  replace_file(file, delivery, _ => {
    workers.fail_unless_room_for(files_opened_later, delivery)
    fail Abandoned {}
  }) catch Abandoned(_) {}
}

fn replace_file<E>(
  file: Path,
  delivery: Path,
  fill: fn(fn([u8]) fails io.Error) fails E | io.Error,
) {
  {
    // A save follows a link to a file that doesn't exist yet, and `is_within` alone doesn't.
    target = file_details.resolve_link(file)
    if io.is_within(target, delivery) { fail Unsaved.in_delivery(file.display()) }
    io.save_with(file, fill)
  } catch io.Error(error) {
    // The error itself may name a link's target in place of the file.
    fail Unsaved.refused(io.error(file, error.reason))
  }
}
