// The limit on open files, which stops a check and is never held against the delivery.
import io
import ./contents

// Only opening them tells, since the program may have been started with other files open.
pub fn fail_unless_room_for(count: Size, delivery_path: Path) {
  var held = List<io.Folder>()
  for _ in 0..count { held.push(io.Folder.open_to_read(delivery_path)) }
}

// True if no look at the delivery, and no read of it, was refused because too many files are open.
pub spec fn never_ran_out_of_files() -> Bool {
  every io.Folder.subfolder failed error { error.reason is not :too_many }
    and every io.Folder.list_names failed error { error.reason is not :too_many }
    and every io.Folder.stat failed error { error.reason is not :too_many }
    and every contents.measure failed error { error.reason is not :too_many }
}
