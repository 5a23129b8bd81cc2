// Compares a file's contents with the manifest.
import crc
import io
import ./faults { DeliveryError, Fault }
import ./manifest { File, on_disk }

data Measured { size: Int, checksum: u32 }

// True if these are the size and the CRC-32 of the named file, unless it changed between reads.
spec fn describes(name: Str, size: Int, checksum: u32) -> Bool {
  every contents: List<u8> {
    if io.holds(name, contents) {
      size == contents.size and checksum == crc.crc32_of(0, contents)
    }
  }
}

// Returns none if the file is sound. It fails only with an error that isn't about the delivery.
pub fn verify(delivery: io.Folder, file: File) -> Fault? {
  claim never uses files except [files.read]
  claim measure.calls.size == 1
  claim fails == any measure failed error { error.reason is :too_many | :canceled }
  claim (succeeds and result is none) == any measure(_, path) returned found {
    path == on_disk(file.path) and found.size == file.size and found.checksum == file.checksum
  }

  // A file whose bytes don't match the manifest never passes.
  claim if succeeds and result is none {
    describes(delivery.name_of(on_disk(file.path)), file.size, file.checksum)
  }

  found = measure(delivery, on_disk(file.path)) catch e { return Fault.of_error(e) }
  if found.size != file.size { return :wrong_size(found.size, file.size) }
  if found.checksum != file.checksum { return :wrong_checksum(found.checksum, file.checksum) }
  none
}

// The open follows no link and refuses a pipe, so a delivery can't lead elsewhere or hang the
// check.
fn measure(delivery: io.Folder, path: Str) -> Measured {
  claim if succeeds { io.File.fail_if_changed returned _ }
  claim if succeeds {
    describes(delivery.name_of(path), result.size, result.checksum)
  }

  file = delivery.open(path)
  opened = file.stat()
  file.fail_if_changed(() => read_through(file)) catch e {
    if DeliveryError.of(e.reason) is none { fail e }

    // A file that shrinks makes the read itself fail, with a reason that doesn't say so.
    fail if file.stat() == opened { e } else { file.error(:changed) }
  }
}

fn read_through(file: io.File) -> Measured {
  claim if succeeds { describes(file.name, result.size, result.checksum) }

  // Stopping at the first size keeps a file that grows from holding up the check.
  size = file.size()
  var input = file.reader(max_bytes: size), checksum: u32 = 0
  while input.fill(1) > 0 {
    invariant every contents: List<u8> {
      if io.holds(file.name, contents) {
        size == contents.size
          and input.position() <= contents.size
          and checksum == crc.crc32_of(0, contents[..input.position()])
      }
    }

    checksum = crc.crc32(checksum, input.buffered())
    input.skip(input.buffered().size)
  }

  Measured { size: input.position(), checksum }
}
