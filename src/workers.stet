// Starts a check's cores, before its work can use up the open files that they need.
//
// Each core opens files of its own as it starts. If it can't, the runtime ends the program at that
// core's first wait, with exit code 102, and there's no error to catch.
import cores
import ./draw { Draw }
import ./open_files

const files_per_core = 2  // an epoll and an eventfd

// Fails if the limit on open files leaves no room for them. No other core starts afterward.
pub fn start(delivery_path: Path, draws: [Draw]) {
  count = cores_with_work(draws)
  cores.at_most(count)
  open_files.fail_unless_room_for((count - 1) * files_per_core, delivery_path)
  cores.each(count, _ => {})
}

// A core lists one folder, or reads one batch, at a time.
fn cores_with_work(draws: [Draw]) -> Int {
  most = cores.count()
  var folders = Set<Str>()
  for draw in draws {
    for file in draw.batch.files {
      folders.add(file.folder())
      if max(folders.size, draws.size) >= most { return most }
    }
  }

  max(folders.size, draws.size)
}
