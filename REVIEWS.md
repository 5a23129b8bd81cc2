# Reviews

## 2027-01-09, at 7c9f416

**No bug found.** Some cases that follow the rules could still hurt a user, and are listed below.

### What was tried
- 1,500 generated deliveries against a separate model of the plans, selections, verdicts, exit codes
  and lists. They had odd names, links, pipes, rates from 0% to 100% and the largest options. Each
  ran with and without `--resend`, and each list was then checked against sound files.
- Manifests with a byte order mark, CR or CR LF, stray quotes, ragged rows, bad UTF-8, a second
  header, or one name as both a file and a folder. One came through a pipe.
- `--resend` to links, hard links, /dev and /proc, to very long names and to several spellings of
  the delivery. Also with a full or closed standard output, signals, limits of 3 to 20 open files
  and eight checks at once.
- A 5 GB file that was cut short, extended, overwritten or replaced as it was read, or whose read
  was paused for 70 s. A path of 30,000 bytes.
- `plan` on 5 million files in 1 to 625,000 batches, on extreme terms: 6.4 s at worst. Listing all
  5 million as missing, in 625,000 batches, took 9 s and 1.2 GB.

Not tried, since this machine doesn't allow it: a second mount, a failing disk, a stale cache and a
user who isn't root.

### For the owner to decide, worst first
1. **A repaired delivery passes under the same seed, however much damage is left.** Take a batch of
   10,000 files with 2,000 damaged, and run `check --damage 1% --risk 5% --seed 2027 --resend
   again.csv`. It's rejected, and 113 files are listed. Replace just those, and check again with
   that seed: `ACCEPTED`, exit code 0, with 1,887 files still damaged. This happened in all of 40
   trials, half of them with `--tolerate`, since the list has every damaged file of the sample. The
   same seed must select the same files, so the cure is a new seed, but README.md said only "keep to
   it". Should the report warn of this too?
2. **A link that the supplier put in the delivery can aim `--resend` at any file of yours.** With
   `delivery/again.csv` a link to a file outside, `--resend delivery/again.csv` isn't refused, and
   replaces that file. The only sign is `UNLISTED again.csv`. NOTES.md allows it. Should any FILE
   whose own name lies in the delivery be refused?
3. **`--resend` can replace the supplier's manifest.** `check m.csv delivery … --resend m.csv` left
   10 rows of 6,000, with no warning. This is already an open question in NOTES.md.
4. **`--resend` can replace the report.** `check … --resend out.txt > out.txt` exits as usual and
   leaves only the list, so the verdicts are lost. With `>>`, so is all that the file held before.
   Any file may be replaced, but /dev/stdout is refused. Should this be too?
5. **Two ditto marks in an extra column hide a row of the manifest.** This is valid CSV, in which
   the note of `a` has a line break. If `lost` wasn't delivered, the batch is accepted with exit
   code 0, and only its count of files shows it. Should a cell with a line break get a warning?

       batch,path,size,crc32,note
       x,a,0,00000000,"
       x,lost,0,00000000,"

6. **A file that's replaced by a rename, or removed, during its read passes** on its old contents,
   as it would if that came just after the read. Nothing tells staff to wait until copying is over.
7. These gaps are already stated, and were seen as stated. A file that's altered to keep its CRC-32
   passes. So does one that's overwritten during its read, if its time is put back. The list keeps a
   name such as `=1+1`. With `ulimit -n 0` and standard error on a pipe, the program hangs.

## 2027-01-09, second review, at b70bb78

**One bug found.** It loses the `--resend` list, with an error. No verdict was wrong.

### The bug: the list isn't saved if the delivery's path stops working during the check
The large file only keeps the check busy while the folder above the delivery is renamed.

    mkdir -p in/d && truncate -s 20G in/d/a
    printf 'batch,path,size,crc32\nx,a,21474836480,00000001\n' > m.csv
    (sleep 0.5; mv in done) &
    spotcheck check m.csv in/d --damage 1% --risk 5% --seed 1 --resend again.csv

**The right answer** is exit code 1, and `again.csv` with a row for `a`. The check finishes its
report, and FILE is outside the delivery and can be written throughout. The ticket allows exit code 2
for a list that can't be saved, and this one can. Renaming `in/d` itself does give the right answer.

**The program** prints the whole report, saves no list and exits with 2. It blames FILE, falsely:

    Limits: denied a read of "in", which package.stet doesn't list
    spotcheck: can't save the list: "again.csv": access is denied

It does the same if `in` is removed. The list is also lost if the delivery's path gives EIO or ESTALE
at the end, as a dying disk or a dropped share would (injected with strace). The message is then
`can't save the list: "again.csv": the system reported an error`. Staff have to pick the files out
of the report by hand, or run the check again. An older list at FILE stays there.

### What was tried
- 2,214 runs of the built program, each with one system call made to fail by strace, with nine kinds
  of error. No bad batch was accepted, and each saved list matched its report. Also reads that keep
  failing, missing system calls, threads that can't start, and a kill at four points of a save.
- File permissions, with root's power to override them dropped: unreadable files and folders, a
  folder that can only be written, and a colleague's FILE.
- Changes during a check: the delivery, the working folder, the manifest or FILE's folder moved or
  removed, and files and folders swapped for links and pipes. Also `nohup`, a lease that's held on a
  file, and a reader of the report that waits 70 s.
- Cold and partly cached reads of 50 sizes up to 8 MB, sound and with the last byte damaged. File
  times from long before 1970 to long after 9999.
- About 260 spellings of the three paths, odd percentages and seeds, and a manifest cut at each byte.
- 2 million files in one folder, all damaged or all unlisted, a million folders of one file, and
  50,000 batches that share folders: 15 s at worst. `plan` on 250 random terms for 300,000 files:
  0.4 s at worst.

Still not tried: a second mount, a disk that really fails, a stale cache and another user's account.

### For the owner to decide, worst first
1. **The check of the files that come back reads like an acceptance of the batch.** A batch of 10,000
   with 2,000 damaged and one missing was rejected, and 130 files were listed. README.md's second
   command, on sound copies of those, says `ACCEPTED g (130 files)` with exit code 0. That's true of
   the 130, but the batch is still about 19% damaged and has never passed a sample. Should README.md
   say that a rejected batch needs a whole new check?
2. **A ruined reel isn't found if its pages lie in subfolders.** Take 10 reels of 250 issue folders,
   with 4 pages each, and damage all of one reel and nothing else. At 1% and 5%, 38 of 40 seeds gave
   no `CLUSTER`, only lines such as `No clear cluster in g/reel07/issue163/: 4 of 4 failed there`.
   With the pages directly in the reels, all 40 named the reel. The batch is rejected either way.
   NOTES.md states the rule, but README.md doesn't. Should the folders above be judged too?
3. **Trouble on our own machine can still reject a sound batch.** Reads that fail with ENOMEM or
   ESTALE (injected) give `can't be read: the disk or the system reported an error`, and the file
   is a failure. Rule 4 excepts only too many open files. Should these stop the check too?
4. **Names that look the same can differ.** If the disk spells `Zürich` with a separate accent, as a
   Mac may, the report has `Zürich/a: missing` and `UNLISTED Zürich/`, with no hint why. And a stray
   space after a batch's name makes a second batch, with a verdict of its own.
5. **An exact tie in the cluster test goes either way.** With 1 of 1 failed in a folder, 0 of 59
   elsewhere in a batch of 3 folders is a `CLUSTER`. But 0 of 39 with 2 folders isn't, nor 0 of 99
   with 5. Each is exactly at the shared 5%.
6. **An option that's given twice isn't refused.** `--damage 0% … --damage 50%` runs with no warning,
   and so do two seeds or two FILEs.
