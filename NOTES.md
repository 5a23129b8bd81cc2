# Notes

## Open questions about the spec
None.

## Rules that must always hold
1. A batch with the damage rate that we can't tolerate, or worse, is accepted no more often than the
   risk that we stated.
2. We read no more than it takes to accept or reject a batch.
3. The same seed and manifest always select the same files.
4. A sampled file that can't be read counts as a failure, and is never replaced by another. The one
   exception is when too many files are open. Its batch then gets no verdict, and no other file is
   read in its place.
5. Follow-up reads never change a verdict or the stated odds.
6. A batch with a missing file, or a file of the wrong size, is never accepted.
7. The check never changes the delivery, and reads nothing outside it but the manifest. README.md
   gives the limit on folders that are swapped during a check.
8. Whatever the limit on open files, a check either gives the same report and exit code as without
   it, or stops with exit code 2 having printed only a start of that report.
9. A batch is never accepted until so many files of its sample were read and passed that the rest
   can't exceed its allowance. Without `--tolerate` the allowance is 0, so that's every file.
10. With `--tolerate`, a batch with the right names and sizes, and the tolerated damage or less, is
    rejected no more often than the supplier's risk. No smaller sample meets both risks.
11. A check that accepts every batch never exits with 0 or 3 if a file that it read failed.
12. A saved list has exactly the files that the report names as failed, each once.
13. A check that saves its list gives the same report and exit code as without `--resend`.
14. Without `--resend`, no file is written. With it, a check that stops for any reason but the list
    itself leaves FILE as it was.
15. No row of a manifest is passed over unnoticed.
16. Judging higher folders reads no more files, and changes no verdict, exit code or list.
17. A check never changes its manifest.

## Other rules that a user would notice
- Without `--tolerate`, one failure rejects a batch, even one with less damage than the intolerable
  rate. Each risk is for each batch, and not for the delivery.
- `--tolerate` and `--supplier-risk` are given both or neither. The tolerated rate is below
  `--damage`, so it can't go with `--damage 0%`. It's rounded down to whole files, which may be
  none.
- A chance that equals its risk meets it. Only one allowance meets both risks at the smallest
  sample.
- If a batch would need an allowance over 50, every command prints nothing and exits with 2. It
  names the first such batch in the manifest, even if that batch has a missing file.
- With `--tolerate`, a verdict gives its failures, reads and allowance even if the allowance is 0.
- An accepted batch is followed up only if its sample had a failure. Its failed files are counted
  from the sample and the follow-up together.
- The manifest is CSV with CRC-32, which catches accidents, and not a forger.
- The seed and the manifest fix the order in which files are drawn. The rates and the risks say how
  many are taken from the front of that order.
- A missing file or a wrong size rejects its batch, and doesn't steer the follow-up. Only failed
  reads make a folder a suspect or a cluster.
- An unlisted name belongs to no batch, and rejects none.
- A rate or a risk needs its % sign, and has at most 9 decimal places. A risk is below 100%.
- A seed is UTF-8, and isn't empty.
- `--damage` is rounded up to whole files, and to at least one, so `--damage 0%` means any damage.
- A manifest is refused whole, with exit code 2, if it has a bad row, lists a path twice or lists no
  files. A path has no part that's empty, `.` or `..`, and a checksum has all 8 digits. No two
  columns have the same name. Blank lines are skipped, and the spaces around a name are part of it.
- A line break in a cell is an LF or a CR. A CR that's outside quotes and has no LF after it, or a
  quote that's left open on the last line, is refused too, with a message of its own.
- Batches are reported in the order in which the manifest first names them.
- If too many files are open, at any step, `check` stops. It prints no part of a batch and no
  totals, and names no file or folder as failed, `UNSEARCHED` or `UNLISTED` for that reason. It
  also stops if there's no room for the two open files that each of its cores needs.
- Every file in or below a folder that can't be listed for any other reason fails on name or size,
  and so rejects its batch. That folder is reported as `UNSEARCHED`, and those below it aren't.
- A file whose size or modification time changes while it's read counts as one that can't be read.
  A change that keeps the size and puts the time back isn't noticed. No read is tried again.
- A read may come from the system's cache, and not from the disk.
- An unlisted folder is reported once, and isn't entered.
- The manifest may lie inside the delivery, and neither it nor a hard link to it is reported as
  unlisted. A folder that holds only the manifest is.
- Even on a disk that ignores case, a file is missing if any part of its path differs in case.
- A cluster is judged from follow-up reads alone. Follow-up skips the files that the sample read,
  and those that failed on name or size. It may read selected files that the sample stopped short
  of.
- `CLUSTER in` is about the files that a folder holds directly, and `CLUSTER below` about all in or
  below it, so one folder can get both. The higher folders come from the manifest, and each shares
  the 5% even if none of its files was delivered or read. Their lines come first, in the byte order
  of their paths without the final slash.
- All the sample's failures count toward which folders are followed up. Of folders with equally many
  failures, the one whose failure was read first goes first.
- `plan` and `check` show a control character in a name, or a byte that isn't UTF-8, as U+FFFD.
  So does `select` on a terminal. To a pipe or a file it gives each name exactly, even one such as
  `=1+1`, which a spreadsheet would run. On standard error, a name that isn't one plain word is
  quoted, with escapes such as `\x0a`, and a very long one is cut short.
- Reading a file may update its access time, as the disk's mount options say.
- The list that `--resend` saves has the batches in the report's order, and each one's files in the
  byte order of their paths. Names are exact, and are quoted as `select` gives them to a file. If
  nothing failed it has only its first line, and so is refused as a manifest.
- A FILE that leads into the delivery, by its path or by a link, is refused before any of the
  report, with exit code 2. So is the manifest, even by a hard link, one whose folder is missing or
  can't be written, and a folder, a pipe or a device other than /dev/null. The message names FILE.
- A FILE that comes to be the manifest during a check is refused after the report. That's the file
  at the manifest's path, or the one that was read, wherever it has been moved. With `--resend`, the
  manifest stays open until the check ends.
- Once the report has begun, the list is saved whatever becomes of the delivery's path or the
  manifest's. Before that, a check with `--resend` stops with exit code 2 if the delivery has gone.
- The list is saved whole, after the last line of the report. If that fails, as on a full disk or
  one that was removed, the report and its totals stand, and `check` names FILE and exits with 2.
  If too many files are open for the list, the message names FILE and gives the usual advice.
- A kill in the middle of a save may leave a hidden file beside FILE, which the next save removes.
- If FILE is a symbolic link, even one of the delivery's that leads out of it, the file that it
  leads to is replaced or created. A replaced file keeps its permissions, and one that you may not
  write isn't replaced.
