# Notes

## Open questions about the spec
None.

## Rules that must always hold
1. A batch with the damage rate that we can't tolerate, or worse, is accepted no more often than the
   risk that we stated. With `--tolerate`, a batch with the right names and sizes, and the tolerated
   damage or less, is rejected no more often than the supplier's risk.
2. We read no more than it takes to accept or reject a batch, and no smaller sample meets the risks.
3. The same seed and manifest always select the same files.
4. A batch is never accepted if it has a missing file or a file of the wrong size, or until so many
   files of its sample were read and passed that the rest can't exceed its allowance.
5. A sampled file that can't be read is never replaced by another. It counts as a failure, unless
   too many files are open, and then its batch gets no verdict.
6. Whatever the limit on open files, a check either gives the same report and exit code as without
   it, or stops with exit code 2 having printed only a start of that report.
7. The follow-up never changes a verdict or the stated odds, and judging its higher folders takes no
   reads of its own.
8. A check that accepts every batch never exits with 0 or 3 if a file that it read failed.
9. A check reads nothing outside the delivery but the manifest, and changes neither. It writes only
   the FILE of `--resend`, and leaves that as it was if it stops for any reason but the list itself.
   README.md gives the limit on folders that are swapped during a check.
10. A saved list has exactly the files that the report names as failed, each once. Saving it changes
    neither the report nor the exit code.
11. No row of a manifest is passed over unnoticed.

## Other rules that a user would notice

### The terms
- A rate or a risk needs its % sign, and has at most 9 decimal places. A risk is below 100%.
- The tolerated rate may come to no files at all.
- A chance that equals its risk meets it. Only one allowance meets both risks at the smallest
  sample.
- Rates that are too close name the first such batch in the manifest, even one with a missing file.
- A seed is UTF-8, and isn't empty.

### The manifest
- A manifest is refused whole if it has a bad row, lists a path twice or lists no files. A path has
  no part that's empty, `.` or `..`, and a checksum has all 8 digits. No two columns have the same
  name. Blank lines are skipped, and the spaces around a name are part of it.
- A line break in a cell is an LF or a CR, and its refusal names the line on which the row begins.
- A CR that's outside quotes and has no LF after it is refused with a message of its own, unless
  it's the manifest's very last byte, where it's accepted. A quote that's left open on the last line
  has its own message too.

### Names and reads
- Even on a disk that ignores case, a file is missing if any part of its path differs in case.
- Every file in or below a folder that can't be listed fails on name or size. That folder is
  reported as `UNSEARCHED`, and those below it aren't.
- An unlisted folder is reported once, and isn't entered.
- The manifest may lie inside the delivery, and neither it nor a hard link to it is reported as
  unlisted. A folder that holds only the manifest is.
- No read is tried again.
- Reading a file may update its access time, as the disk's mount options say.
- A check that stops because too many files are open prints no part of a batch and no totals, and
  names nothing as failed, `UNSEARCHED` or `UNLISTED` for that reason. It also stops if there's no
  room for the two open files that each of its cores needs.

### The follow-up
- An accepted batch's failed files are counted from the sample and the follow-up together.
- Only failed reads make a folder a suspect, so a missing file or a wrong size doesn't. All the
  sample's failures count. Of folders with equally many, the one whose failure was read first goes
  first.
- A cluster is judged from follow-up reads alone. Follow-up skips the files that the sample read,
  and those that failed on name or size. It may read selected files that the sample stopped short
  of.
- One folder can get both `CLUSTER in` and `CLUSTER below`. The higher folders come from the
  manifest, and each shares the 5% even if none of its files was delivered or read. `--folders`
  doesn't limit them. Only a cluster among them gets a line, and those lines come first, in the byte
  order of their paths without the final slash.

### The output
- Batches are reported in the order in which the manifest first names them.
- With `--tolerate`, a verdict gives its failures, reads and allowance even if the allowance is 0.
- `plan` and `check` show a control character in a name, or a byte that isn't UTF-8, as U+FFFD.
  So does `select` on a terminal, though not to a pipe or a file. On standard error, a name that
  isn't one plain word is quoted, with escapes such as `\x0a`, and a very long one is cut short.

### The list that `--resend` saves
- It has the batches in the report's order, and each one's files in the byte order of their paths.
  Names are quoted as `select` gives them to a file. If nothing failed it has only its first line,
  and so is refused as a manifest.
- FILE is refused before any of the report if it leads into the delivery or is the manifest, by any
  path or link. So is one whose folder is missing or can't be written, and a folder, a pipe or a
  device other than /dev/null.
- FILE is refused after the report if it has come to be the manifest, or is seen to have come to
  lead into the delivery. The manifest is then the file at its path, or the one that was read,
  wherever that has been moved. With `--resend`, the manifest stays open until the check ends.
- Once the report has begun, the list is saved whatever becomes of the delivery's path or the
  manifest's. Before that, a check with `--resend` stops with exit code 2 if the delivery has gone.
- The list is saved whole. If that fails, as on a full disk, the report and its totals stand. If too
  many files are open for the list, the message names FILE and gives the usual advice.
- A kill in the middle of a save may leave a hidden file beside FILE, which the next save removes.
- If FILE is a symbolic link, the file that it leads to is replaced or created. A replaced file
  keeps its permissions, and one that you may not write isn't replaced.
