// The ways in which a listed file can be wrong.
import system { FsError }

pub type Fault =
  | missing
  | not_a_file
  | wrong_size(found: Int, listed: Int)
  | wrong_checksum(found: u32, listed: u32)
  | unreadable(FsError)

pub data Failure { path: Text, fault: Fault }

pub fn Fault.of_error(reason: FsError) -> Fault {
  if reason is :missing { :missing } else { :unreadable(reason) }
}
