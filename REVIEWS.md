# Reviews

## 2027-01-09, at 7c9f416

**No bug found.** Some cases that follow the rules could still hurt a user, and are listed below.

### What was tried
- 1,500 generated deliveries against a separate model of the plans, selections, verdicts, exit codes
  and lists. They had odd names, links, pipes, rates from 0% to 100% and the largest options. Each
  ran with and without `--resend`, and each list was then checked against sound files.
- Manifests with a byte order mark, CR or CR LF, stray quotes, ragged rows, bad UTF-8, a second
  header, or one name as both a file and a folder. One came through a pipe.
- `--resend` to links, hard links, /dev and /proc, to very long names and to several spellings of
  the delivery. Also with a full or closed standard output, signals, limits of 3 to 20 open files
  and eight checks at once.
- A 5 GB file that was cut short, extended, overwritten or replaced as it was read, or whose read
  was paused for 70 s. A path of 30,000 bytes.
- `plan` on 5 million files in 1 to 625,000 batches, on extreme terms: 6.4 s at worst. Listing all
  5 million as missing, in 625,000 batches, took 9 s and 1.2 GB.

Not tried, since this machine doesn't allow it: a second mount, a failing disk, a stale cache and a
user who isn't root.

### For the owner to decide, worst first
1. **A repaired delivery passes under the same seed, however much damage is left.** Take a batch of
   10,000 files with 2,000 damaged, and run `check --damage 1% --risk 5% --seed 2027 --resend
   again.csv`. It's rejected, and 113 files are listed. Replace just those, and check again with
   that seed: `ACCEPTED`, exit code 0, with 1,887 files still damaged. This happened in all of 40
   trials, half of them with `--tolerate`, since the list has every damaged file of the sample. The
   same seed must select the same files, so the cure is a new seed, but README.md said only "keep to
   it". Should the report warn of this too?
2. **A link that the supplier put in the delivery can aim `--resend` at any file of yours.** With
   `delivery/again.csv` a link to a file outside, `--resend delivery/again.csv` isn't refused, and
   replaces that file. The only sign is `UNLISTED again.csv`. NOTES.md allows it. Should any FILE
   whose own name lies in the delivery be refused?
3. **`--resend` can replace the supplier's manifest.** `check m.csv delivery … --resend m.csv` left
   10 rows of 6,000, with no warning. This is already an open question in NOTES.md.
4. **`--resend` can replace the report.** `check … --resend out.txt > out.txt` exits as usual and
   leaves only the list, so the verdicts are lost. With `>>`, so is all that the file held before.
   Any file may be replaced, but /dev/stdout is refused. Should this be too?
5. **Two ditto marks in an extra column hide a row of the manifest.** This is valid CSV, in which
   the note of `a` has a line break. If `lost` wasn't delivered, the batch is accepted with exit
   code 0, and only its count of files shows it. Should a cell with a line break get a warning?

       batch,path,size,crc32,note
       x,a,0,00000000,"
       x,lost,0,00000000,"

6. **A file that's replaced by a rename, or removed, during its read passes** on its old contents,
   as it would if that came just after the read. Nothing tells staff to wait until copying is over.
7. These gaps are already stated, and were seen as stated. A file that's altered to keep its CRC-32
   passes. So does one that's overwritten during its read, if its time is put back. The list keeps a
   name such as `=1+1`. With `ulimit -n 0` and standard error on a pipe, the program hangs.
