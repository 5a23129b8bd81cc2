# Notes

## Open questions about the spec
- **How many failures reject a batch?** One. That gives the smallest sample for the stated risk, but
  a batch with less damage than the intolerable rate is also rejected if the sample meets some.
- **Does a wrong name or size reject a batch?** A listed file that's missing or has the wrong size
  does, since that damage is certain. A name that the manifest doesn't list belongs to no batch, so
  it's reported apart and rejects none.
- **Which checksum, and which manifest?** The spec names neither. It's CRC-32, in a CSV file that
  gives each file's batch. That catches accidents, and not a forger.
- **Is the risk for each batch, or for the delivery?** For each batch.
- **Do the seed and the manifest alone fix the selection?** They fix the order in which files are
  drawn. The rate and the risk say how many are taken from the front of that order.
- **Should a fault of the checking machine reject a batch?** It does. If the program runs out of
  file descriptors, or may not list a folder, sound batches are rejected, with the reason beside
  each file. It could stop with exit code 2 instead.
- **Should wrong names and sizes steer the follow-up?** They don't. They're counted by folder, but
  only failed reads make a folder a suspect or a cluster.
- **Should a change that puts the modification time back fail a read?** It isn't noticed. Watching
  the inode's change time would catch it, but a `chmod` during a read would then reject a batch.
- **Must a read come from the disk itself?** It may come from the system's cache, so a check just
  after a copy on the same machine may not see what the disk holds.
- **Is `select` meant for spreadsheets?** No. It keeps a name such as `=1+1`, which one would run.

## Rules that must always hold
1. A batch with the damage rate that we can't tolerate, or worse, is accepted no more often than the
   risk that we stated.
2. We read no more than it takes to accept or reject a batch.
3. The same seed and manifest always select the same files.
4. A sampled file that can't be read counts as a failure, and is never replaced by another.
5. Follow-up reads never change a verdict or the stated odds.
6. A batch with a missing file, or a file of the wrong size, is never accepted.
7. The check never changes the delivery, and reads nothing outside it but the manifest.

## Other rules that a user would notice
- A rate or a risk needs its % sign, and has at most 9 decimal places. The risk is below 100%.
- A seed is UTF-8, and isn't empty.
- The rate is rounded up to whole files, and to at least one, so `--damage 0%` means any damage.
- A manifest is refused whole, with exit code 2, if it has a bad row, lists a path twice or lists no
  files. A path has no part that's empty, `.` or `..`, and a checksum has all 8 digits. No two
  columns have the same name. Blank lines are skipped, and the spaces around a name are part of it.
- Batches are reported in the order in which the manifest first names them.
- Every file in or below a folder that can't be listed fails on name or size. That folder is
  reported as `UNSEARCHED`, and those below it aren't.
- A file whose size or modification time changes while it's read counts as one that can't be read.
  No read is tried again.
- An unlisted folder is reported once, and isn't entered.
- The manifest may lie inside the delivery, and neither it nor a hard link to it is reported as
  unlisted. A folder that holds only the manifest is.
- Even on a disk that ignores case, a file is missing if any part of its path differs in case.
- A cluster is judged in the folder that directly holds the files, from follow-up reads alone.
  Follow-up skips the files that the sample read, and those that failed on name or size. It may
  read selected files that the sample stopped short of.
- The sample's failure counts toward which folders are followed up. Of folders with equally many
  failures, the one whose failure was read first goes first.
- `plan` and `check` show a control character in a name, or a byte that isn't UTF-8, as U+FFFD.
  So does `select` on a terminal. To a pipe or a file it gives each name exactly.
- Reading a file may update its access time, as the disk's mount options say.
