import crc
import random
import system { FakeDisk }
import ./draw { Seed }
import ./manifest { Batch }
import ./percent { Percent, whole }
import ./terms { Terms, Tolerance }

with Fs, Disk, FileInfo, FileControl = FakeDisk.new()

type State = sound | damaged | absent
data Page { path: Text, folder: Text, state: State }

// One of these is the delivery's own, and two are inside another, which makes that a higher folder.
const folder_paths: List<Text> = ["a", "", "a/b", "c", "d", "a/e"]

// Makes `pages_each` pages in each of the first so many folders.
fn lay_out(folders: Size, pages_each: Size, state_of: fn(Int, Int) -> State) -> List<Page> {
  var pages = List<Page>()
  for index, folder in folder_paths[..folders] {
    for number in 0..pages_each {
      path = if folder.is_empty() { "{number}" } else { "{folder}/{number}" }
      pages.push(Page { path, folder, state: state_of(index, number) })
    }
  }

  pages
}

data Checked { draw: Draw, outcome: Verdict, found: FollowUp? }

// Delivers the pages as one batch, and checks it. With no tolerance, its sample has 4 or 5 files,
// if it has over 7.
fn check_pages(pages: [Page], seed: Seed, effort: Effort, tolerance: Tolerance? = none) -> Checked {
  io.make_folders("d")
  for page in pages {
    if page.state == :absent { continue }
    Fs.files["d/{page.path}"] = if page.state == :sound { "x" } else { "y" }
  }

  files = pages.map(page => File { path: page.path, size: 1, checksum: crc.crc32(0, "x") })
  terms = Terms {
    damage: Percent { parts: whole / 2 },
    risk: Percent { parts: whole / 25 },
    tolerance,
  }

  draw = Draw(Batch { name: "b", files }, seed, terms)
  delivery = io.Folder.open_to_read("d")
  stock = Inventory.of(delivery, [draw], none)
  outcome = verdict.decide(delivery, draw, stock)
  Checked { draw, outcome, found: investigate(delivery, draw, stock, outcome, effort) }
}

fn tally_of(pages: [Page]) -> Tally {
  Tally { reads: pages.size, failed: pages.count(page => page.state == :damaged) }
}

// The sample's reads as README.md gives them. `drawn` has the pages in the order of the draw.
fn model_sample(drawn: [Page], draw: Draw) -> List<Page> {
  var sampled = List<Page>()
  if drawn.any(page => page.state == :absent) { return sampled }
  for page in drawn[..draw.plan.sample_size] {
    if sampled.count(it => it.state == :damaged) > draw.plan.allowance { break }
    if sampled.count(it => it.state == :sound) == draw.plan.sample_size - draw.plan.allowance {
      break
    }

    sampled.push(page)
  }

  sampled
}

// The follow-up as README.md and NOTES.md give it.
fn model(drawn: [Page], draw: Draw, folders: Size, effort: Effort) -> FollowUp? {
  sampled = model_sample(drawn, draw)
  if not sampled.is_empty() and sampled.all(page => page.state == :sound) { return none }

  unread = drawn.filter(page => page.state != :absent and not sampled.has(page))
  if unread.is_empty() or effort.reads_per_folder == 0 { return none }
  survey = unread.first_items(max(draw.plan.sample_size, effort.reads_per_folder))

  var failed = (sampled + survey).filter(page => page.state == :damaged)
  var follow_up_reads = copy survey, suspects = List<Comparison>(), suspects_left_out = 0
  while not failed.is_empty() {
    // Of the folders with the most failures, this is the one whose failure was met first.
    most = failed.map(page => failed.count(other => other.folder == page.folder))
    folder = copy failed[try most.find(try most.max())].folder
    failed.retain(page => page.folder != folder)
    if suspects.size == effort.most_folders {
      suspects_left_out += 1
      continue
    }

    more = unread.filter(page => page.folder == folder and not survey.has(page))
    follow_up_reads.extend(more.first_items(effort.reads_per_folder))
    inside = tally_of(follow_up_reads.filter(page => page.folder == folder))
    outside = tally_of(survey.filter(page => page.folder != folder))
    suspects.push(Comparison {
      folder,
      inside,
      outside,
      finding: cluster.judge(inside, outside, folders),
    })
  }

  below = tally_of(survey.filter(page => page.path.starts_with("a/")))
  rest = tally_of(survey.filter(page => not page.path.starts_with("a/")))
  var higher_clusters = List<Comparison>()
  if folders == 6 and cluster.judge(below, rest, 1) == :cluster {
    higher_clusters.push(Comparison {
      folder: "a",
      inside: below,
      outside: rest,
      finding: :cluster,
    })
  }

  fault = faults.Fault.wrong_checksum(crc.crc32(0, "y"), crc.crc32(0, "x"))
  failures = follow_up_reads
    .filter(page => page.state == :damaged)
    .map(page => Failure { path: page.path, fault })
  FollowUp { reads: follow_up_reads.size, failures, higher_clusters, suspects, suspects_left_out }
}

type Folders = Int where 1 <= it <= 6
type Few = Int where 0 <= it <= 12

test "the verdict and the follow-up agree with a plain model" (
  tenths_damaged: [Few; 6],
  folders: Folders,
  more_pages: Few,
  has_gaps: Bool,
  reads_per_folder: Few,
  most_folders: Few,
  seed: Seed,
) {
  pages = lay_out(folders, more_pages + 1, (folder, number) => {
    if has_gaps and number % 6 == 0 { return :absent }
    if number % 10 < tenths_damaged[folder] { :damaged } else { :sound }
  })

  effort = Effort { reads_per_folder, most_folders }
  lenient = Tolerance { rate: Percent { parts: whole / 4 }, risk: Percent { parts: whole / 10 } }
  checked = check_pages(pages, seed, effort, if each(false, true) { lenient } else { none })
  by_path = Map.of(pages, page => (page.path, page))
  drawn = checked.draw.batch.files.map(file => by_path[file.path])
  expect checked.found == model(drawn, checked.draw, folders, effort)

  sampled = model_sample(drawn, checked.draw)
  expect checked.outcome.reads() == sampled.size
  expect checked.outcome.failed_reads().map(failure => failure.path)
    == sampled.filter(page => page.state == :damaged).map(page => page.path)

  // Stopping early gives the verdict that reading the whole sample would.
  in_whole_sample = tally_of(drawn[..checked.draw.plan.sample_size])
  expect (checked.outcome is :accepted(_))
    == (not has_gaps and in_whole_sample.failed <= checked.draw.plan.allowance)
}

fn follow_up_of(pages: [Page], seed: Seed, effort: Effort) -> FollowUp {
  check_pages(pages, seed, effort).found else panic("the batch should have been followed up")
}

test "the folder of the sample's failure is followed up, though no other read fails" {
  effort = Effort { reads_per_folder: 3, most_folders: 10 }
  var pages = lay_out(5, 20, (_, _) => :sound)
  first = check_pages(pages, "1", effort).draw.batch.files[0]
  for edit page in pages {
    if page.path == first.path { page.state = :damaged }
  }

  found = follow_up_of(pages, "1", effort)
  expect found.suspects.map(suspect => suspect.folder) == ["{first.folder()}"]

  // The survey is as large as the sample, and the suspect gets 3 of its many other files read.
  expect found.failures.is_empty() and found.reads == 5 + 3
}

test "the folders with the most failures are followed up first" {
  // The missing file rejects the batch, and the survey then reads all the rest.
  damaged = [1, 3, 0, 4, 2]
  pages = lay_out(5, 5, (folder, number) => {
    if number < damaged[folder] { :damaged } else if folder == 2 { :absent } else { :sound }
  })

  found = follow_up_of(pages, "{each(1..=5)}", Effort { reads_per_folder: 25, most_folders: 3 })
  expect found.suspects.map(suspect => suspect.folder) == ["c", "", "d"]
  expect found.suspects_left_out == 1
}

test "damage that falls at random is called a cluster in at most 5% of batches" {
  var rng = random.new(2027), false_alarms = 0
  for seed in 0..200 {
    pages = lay_out(5, 16, (_, _) => if rng.below(2) == 0 { :damaged } else { :sound })
    checked = check_pages(pages, "{seed}", Effort { reads_per_folder: 60, most_folders: 5 })
    if checked.found is some(found) and found.suspects.any(it => it.finding == :cluster) {
      false_alarms += 1
    }
  }

  expect false_alarms <= 10
}
