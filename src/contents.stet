// Compares a file's contents with the manifest.
import crc
import io
import ./faults { Fault }
import ./manifest { File }

data Measured { size: Int, checksum: u32 }

// Returns none if the file is sound. It can't fail, so a caller has no error that it could skip.
pub fn verify(delivery: io.Folder, file: File) -> Fault? {
  claim measure.calls.size == 1
  claim (result is none) == any measure(_, path) returned found {
    path == file.path and found.size == file.size and found.checksum == file.checksum
  }

  found = measure(delivery, file.path) catch e { return Fault.of_error(e.reason) }
  if found.size != file.size { return :wrong_size(found.size, file.size) }
  if found.checksum != file.checksum { return :wrong_checksum(found.checksum, file.checksum) }
  none
}

// The open follows no link and refuses a pipe, so a delivery can't lead elsewhere or hang the
// check.
fn measure(delivery: io.Folder, path: Str) -> Measured {
  claim if succeeds { io.File.fail_if_changed returned _ }

  file = delivery.open(path)
  var found = Measured { size: 0, checksum: 0 }
  file.fail_if_changed(() => file.read_with(chunk => {
    found.size += chunk.size
    found.checksum = crc.crc32(found.checksum, chunk)
  }))

  found
}
