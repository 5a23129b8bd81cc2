// The ways in which a listed file can be wrong.
import io
import system { FsError }
import ./manifest { File, split_path }

pub type Fault =
  | missing
  | not_a_file
  | wrong_size(found: Int, listed: Int)
  | wrong_checksum(found: u32, listed: u32)
  | unreadable(DeliveryError)

// A fault goes to the supplier, so it's never that our own machine ran out of open files. Nor is it
// that a read was canceled, as those on the other cores are when the check stops.
pub type DeliveryError = FsError where it is not :too_many | :canceled

pub data Failure { path: Text, fault: Fault }

pub fn Failure.folder(self) -> Str { split_path(@path).0 }

pub spec fn are_among(failures: [Failure], files: [File]) -> Bool {
  every failure in failures {
    any file in files { file.path == failure.path }
  }
}

// Fails with the error itself if it isn't about the delivery, which stops the check.
pub fn Fault.of_error(error: io.Error) -> Fault {
  reason = DeliveryError.of(error.reason) else fail error
  if reason is :missing { :missing } else { :unreadable(reason) }
}
