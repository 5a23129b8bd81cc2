// Saves the list to the FILE of --resend, and keeps it out of the delivery and the manifest.
import file_details
import io
import ./faults { DeliveryError }
import ./open_files
import ./same_file { is_same_file }

// What a check reads, and so what its list must be kept out of. The stats are from when it began.
pub data Inputs { manifest: Path, manifest_stat: io.Stat?, delivery: Path, delivery_stat: io.Stat? }

pub type Unsaved = in_delivery(file: Text) | is_manifest(file: Text) | refused(io.Error)

pub Unsaved is Shown {
  fn text(self) -> LogLine {
    match self {
      :in_delivery(file) => "{file} is in the delivery, which a check never changes"
      :is_manifest(file) => "{file} is the manifest, which a check never changes"
      :refused(error) => "{error}"
    }
  }
}

// Replaces the file whole, or else leaves it as it was. `rehearse` has already allowed it.
pub fn save(file: Path, inputs: Inputs, list: Str) {
  // It saves nothing if the system says that the file now leads into the delivery.
  claim before io.save_with(_, _, _) { not (io.is_within returned true) }

  replace_file(file, inputs, target => inputs.is_seen_in_delivery(target), add => add(list))
}

type Abandoned {}

// Finishing a save opens one more file than beginning it, and printing to a pipe keeps one open.
const files_opened_later = 2

// Begins a save and abandons it, so that a FILE that won't do is refused before hours of reading.
// Keeping that save open instead would leave its hidden file behind after a Ctrl-C.
pub fn rehearse(file: Path, inputs: Inputs) {
  // It neither begins the save nor allows the file unless that's seen to lead outside the delivery.
  claim before io.save_with(_, _, _) { was_seen_outside(file, inputs.delivery) }
  claim if succeeds { was_seen_outside(file, inputs.delivery) }

  _ = io.real_path(inputs.delivery)  // If the delivery has gone already, FILE isn't to blame.
  replace_file(
    file,
    inputs,
    target => io.is_within(target, inputs.delivery),
    _ => {
      open_files.fail_unless_room_for(files_opened_later, inputs.delivery)
      fail Abandoned {}
    },
  ) catch Abandoned(_) {}
}

spec fn was_seen_outside(file: Path, delivery: Path) -> Bool {
  any file_details.resolve_link(link) returned resolved {
    identical(link, file) and any io.is_within(path, folder) returned false {
      identical(path, resolved) and identical(folder, delivery)
    }
  }
}

fn replace_file<E>(
  file: Path,
  inputs: Inputs,
  is_in_delivery: fn(Path) -> Bool fails io.Error,
  fill: fn(fn([u8]) fails io.Error) fails E | io.Error,
) {
  claim never uses files except [files.read, io.save_with]

  // It saves only to the file that it was given, and only if that was just seen not to be the
  // manifest.
  claim before io.save_with(saved, _, _) {
    identical(saved, file) and any io.stat(path) returned found {
      identical(path, file)
        and not (found is some(stat)
          and inputs.manifest_stat is some(own)
          and stat.is_same_file(own))
    }
  }

  {
    // A save follows a link to a file that doesn't exist yet, and `is_within` alone doesn't.
    target = file_details.resolve_link(file)
    if is_in_delivery(target) { fail Unsaved.in_delivery(file.display()) }
    if inputs.is_manifest(file) { fail Unsaved.is_manifest(file.display()) }
    io.save_with(file, fill)
  } catch io.Error(error) {
    // The error itself may name a link's target in place of the file.
    fail Unsaved.refused(io.error(file, error.reason))
  }
}

// The delivery's path only tells while it leads to the folder that was checked. Asking that first
// also keeps `is_within` from looking above a path that's gone, which our limits deny and log.
fn Inputs.is_seen_in_delivery(self, target: Path) -> Bool {
  false_if_unreachable(
    () => is_same_file(io.stat(@delivery), @delivery_stat) and io.is_within(target, @delivery)
  )
}

// Since the check began, the manifest may have been moved, or an edited copy put in its place.
fn Inputs.is_manifest(self, file: Path) -> Bool {
  found = io.stat(file) else return false
  if is_same_file(found, @manifest_stat) { return true }
  false_if_unreachable(() => is_same_file(io.stat(@manifest), found))
}

// An input that was moved, or whose disk has died, is no reason to lose the list.
fn false_if_unreachable(look: fn() -> Bool fails io.Error) -> Bool {
  look() catch e {
    if DeliveryError.of(e.reason) is none { fail e }
    false
  }
}
