import file_details
import system { FakeDisk }

with Fs, Disk, FileInfo, FileControl = FakeDisk.new()

// This is CRC-32's published check value.
const page = File { path: "page", size: 9, checksum: 0xcbf4_3926 }

fn verify_holding(contents: [u8], listed: File = page) -> Fault? {
  Fs.files["d/page"] = contents
  verify(io.Folder.open_to_read("d"), listed)
}

test "only the listed bytes pass" {
  expect verify_holding("123456789") is none
  expect verify_holding("123456780") == :wrong_checksum(0xb228_8182, 0xcbf4_3926)
  expect verify_holding("12345678") == :wrong_size(8, 9)
  expect verify_holding("", File { ..page, size: 0, checksum: 0 }) is none
}

test "a long file is read to its end" {
  var scan = List.filled(3_000_000, u8(7))
  listed = File { ..page, size: scan.size, checksum: crc.crc32(0, scan) }
  expect verify_holding(scan, listed) is none
  scan[scan.size - 1] = 8
  expect verify_holding(scan, listed) is some(:wrong_checksum(_, _))
}

test "a file that can't be read is a failure, whichever call fails" {
  Fs.files["d/page"] = "123456789"
  delivery = io.Folder.open_to_read("d")
  Fs.failing_calls = [each(0..8)]
  fault = verify(delivery, page)
  has_failed = Fs.failing_calls.is_empty()
  expect fault == if has_failed { :unreadable(:other) } else { none }
}

// The inventory refuses links, but one could be put in after it.
test "no link is followed, even to a sound file" {
  Fs.files["d/real/page"] = "123456789"
  Fs.files["outside/page"] = "123456789"
  file_details.make_symlink("real/page", "d/near")
  file_details.make_symlink("../outside/page", "d/far")
  file_details.make_symlink("../outside", "d/linked")
  listed = File { ..page, path: each("near", "far", "linked/page") }
  expect verify(io.Folder.open_to_read("d"), listed) == :unreadable(:link)
}

test "a read that's refused or canceled stops the check, even if the file has changed" {
  Fs.files["d/page"] = "123456789"
  delivery = io.Folder.open_to_read("d")
  if each(true, false) {
    // The first two looks, as it's opened, see another size than the later ones.
    earlier = io.Stat { ..delivery.open("page").stat(), size: 1 }
    for _ in 0..2 { Disk.stat_file.answer_next(:ok(earlier)) }
  }

  Disk.read_at_yielding.answer_next(each(:failed(:too_many), :canceled))
  expect verify(delivery, page) fails io.Error { reason: :too_many | :canceled, .. }
}
