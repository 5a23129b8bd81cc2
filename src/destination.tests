import system { FakeDisk }

// The delivery is d, and the links lead into it and out of it.
fn lay_out() {
  for folder in ["d/reel", "lists"] { io.make_folders(system.any_path(folder)) }
  io.save("d/reel/1.tif", "a page")
  io.save("m.csv", "the manifest")
  io.save("lists/old.csv", "an older list")
  for (link, target) in [
    ("to_reel", "d/reel"),
    ("to_page", "d/reel/1.tif"),
    ("to_new_page", "d/reel/2.tif"),
    ("to_link", "to_new_page"),
    ("to_delivery", "d"),
    ("to_old_list", "lists/old.csv"),
    ("to_new_list", "lists/new.csv"),
  ] {
    file_details.make_symlink(system.any_path(target), system.any_path(link))
  }
}

fn destination(file: Path, delivery: Path = "d") -> Destination {
  Destination(
    file,
    Input { path: "m.csv", stat: io.stat("m.csv") },
    Input { path: delivery, stat: io.stat(delivery) },
  )
}

with Fs, Disk, FileInfo, FileControl = FakeDisk.new()

test "a rehearsal changes no file, and a save changes only the one that FILE leads to" {
  lay_out()
  (file, target) = each(
    ("lists/old.csv", "lists/old.csv"),
    ("lists/new.csv", "lists/new.csv"),
    ("d.csv", "d.csv"),
    ("d/../again.csv", "again.csv"),
    ("/here/again.csv", "again.csv"),
    ("to_old_list", "lists/old.csv"),
    ("to_new_list", "lists/new.csv"),
  )
  var expected = copy Fs.files
  destination(system.any_path(file)).rehearse()
  expect Fs.files == expected

  destination(system.any_path(file)).save("new")
  expected[target] = "new"
  expect Fs.files == expected
}

test "no spelling of a path and no link gets a list into the delivery" {
  lay_out()
  name = each(
    "d/again.csv",
    "d/reel/1.tif",
    "./d/again.csv",
    "/here/d/again.csv",
    "lists/../d/again.csv",
    "to_reel/again.csv",
    "to_reel/../again.csv",
    "to_page",
    "to_new_page",
    "to_link",
    "to_delivery/again.csv",
  )
  (file, delivery) = (system.any_path(name), system.any_path(each("d", "d/", "to_delivery", ".")))
  changes = Fs.changes_tried
  expect destination(file, delivery).rehearse() fails Unsaved.in_delivery(name)
  expect destination(file, delivery).save("new") fails Unsaved.in_delivery(name)
  expect Fs.changes_tried == changes
}

test "a disk that ignores case gets no list into the delivery" {
  Fs.ignores_case = true
  lay_out()
  expect destination("D/again.csv").rehearse() fails Unsaved.in_delivery("D/again.csv")
}

test "a rehearsal refuses a place where no list could be saved, by the name that it was given" {
  lay_out()
  file_details.chmod("lists", 0o500)
  (name, reason) = each(
    ("nowhere/again.csv", system.FsError.missing),
    ("lists/old.csv/again.csv", :not_folder),
    ("lists", :is_folder),
    ("lists/old.csv", :denied),
    ("to_new_list", :denied),
  )
  file = system.any_path(name)
  expect destination(file).rehearse() fails Unsaved.refused(io.error(file, reason))
}

test "a full disk leaves the older list" {
  lay_out()
  before = copy Fs.files
  Fs.free_bytes = 2
  expect destination("lists/old.csv").save("new") fails Unsaved.refused(
    io.error("lists/old.csv", :full)
  )
  expect Fs.files == before
}

test "a copy of the manifest may be replaced" {
  lay_out()
  file_details.copy_with_times("m.csv", "lists/old.csv")
  destination("lists/old.csv").save("new")
  expect io.read_text("lists/old.csv") == "new" and io.read_text("m.csv") == "the manifest"
}
