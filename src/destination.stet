// Saves the list to the FILE of --resend, and keeps it out of the delivery and the manifest.
import file_details
import io
import ./faults { DeliveryError }
import ./open_files
import ./same_file { is_same_file }

// Something that a check reads, and what its path led to when the check began.
pub data Input { path: Path, stat: io.Stat? }

pub type Destination {
  pub readonly file: Path,
  pub readonly manifest: Input,
  pub readonly delivery: Input,
  // While the manifest is open, no other file can be given its inode, and be refused as FILE.
  open_manifest: io.File?,
}

pub fn Destination.new(file: Path, manifest: Input, delivery: Input) -> Destination {
  open_manifest: io.File? = if manifest.stat?.kind == :file { io.open(manifest.path) } else { none }
  Destination { file, manifest, delivery, open_manifest }
}

pub type Unsaved = in_delivery(file: Text) | is_manifest(file: Text) | refused(io.Error)

pub Unsaved is Shown {
  fn text(self) -> LogLine {
    match self {
      :in_delivery(file) => "{file} is in the delivery, which a check never changes"
      :is_manifest(file) => "{file} is the manifest, which a check never changes"
      :refused(error) => "{error}"
    }
  }
}

spec fn Destination.was_seen_outside_delivery(self) -> Bool {
  any file_details.resolve_link(link) returned resolved {
    identical(link, @file) and any io.is_within(path, folder) returned false {
      identical(path, resolved) and identical(folder, @delivery.path)
    }
  }
}

spec fn Destination.was_seen_not_to_be_manifest(self) -> Bool {
  any io.stat(path) returned found {
    identical(path, @file)
      and not (found is some(stat) and @manifest.stat is some(own) and stat.is_same_file(own))
  }
}

// Refuses a FILE that won't do, before hours of reading. It changes no file.
pub fn Destination.rehearse(self) {
  claim never uses files except [files.read, io.save_with]
  claim before io.save_with(saved, _, _) {
    identical(saved, @file) and @was_seen_outside_delivery() and @was_seen_not_to_be_manifest()
  }

  claim if succeeds { @was_seen_outside_delivery() }

  _ = io.real_path(@delivery.path)  // If the delivery has gone already, FILE isn't to blame.
  {
    @refuse_if_in_delivery(@target())
    @refuse_if_manifest()
    @try_saving()
  } catch io.Error(error) {
    fail @refusal(error)
  }
}

// Replaces FILE whole, or else leaves it as it was. `rehearse` has already allowed it, but it may
// have come to lead elsewhere since.
pub fn Destination.save(self, list: Str) {
  claim never uses files except [files.read, io.save_with]
  claim before io.save_with(saved, _, _) {
    identical(saved, @file) and not (io.is_within returned true) and @was_seen_not_to_be_manifest()
  }

  {
    target = @target()

    // The delivery's path only tells while it leads to the folder that was checked. Asking that
    // first also keeps `is_within` from looking above a path that's gone, which our limits log.
    if is_same_file(@delivery.stat_now(), @delivery.stat) {
      @refuse_if_in_delivery(target) catch io.Error(error) { excuse_unreachable_input(error) }
    }

    @refuse_if_manifest()
    io.save_with(@file, add => add(list))
  } catch io.Error(error) {
    fail @refusal(error)
  }
}

// A save follows a link to a file that doesn't exist yet, and `is_within` alone doesn't.
fn Destination.target(self) -> Path { file_details.resolve_link(@file) }

// The error itself may name a link's target in place of FILE.
fn Destination.refusal(self, error: io.Error) -> Unsaved { :refused(io.error(@file, error.reason)) }

fn Destination.refuse_if_in_delivery(self, target: Path) {
  if io.is_within(target, @delivery.path) { fail Unsaved.in_delivery(@file.display()) }
}

// Since the check began, the manifest may have been moved, or an edited copy put in its place.
fn Destination.refuse_if_manifest(self) {
  found = io.stat(@file) else return
  if is_same_file(found, @manifest.stat) or is_same_file(found, @manifest.stat_now()) {
    fail Unsaved.is_manifest(@file.display())
  }
}

// Returns none if the path no longer works.
fn Input.stat_now(self) -> io.Stat? {
  io.stat(@path) catch error {
    excuse_unreachable_input(error)
    none
  }
}

// An input that was moved, or whose disk has died, is no reason to lose the list.
fn excuse_unreachable_input(error: io.Error) {
  if DeliveryError.of(error.reason) is none { fail error }
}

// Finishing a save opens one more file than beginning it, and printing to a pipe keeps one open.
const files_opened_later = 2

type Abandoned {}

// Begins a save and abandons it, which `save_with` only does if its closure fails. Keeping that
// save open instead would leave its hidden file behind after a Ctrl-C.
fn Destination.try_saving(self) {
  io.save_with(@file, _ => {
    open_files.fail_unless_room_for(files_opened_later, @delivery.path)
    fail Abandoned {}
  }) catch Abandoned(_) {}
}
