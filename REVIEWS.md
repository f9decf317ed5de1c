# Reviews

## 2027-01-09, at 14baa4f

**Tried,** on the built program:
- 500 generated archives against a separate model, with no limit and with limits of 1 to 7, and 3,000 copies of them with one line lost, cut, garbled, doubled or joined to the next. The versions, rows, put-off requests and exit codes of the undamaged ones all agreed, and nothing panicked.
- 9,005 odd names through `inventory --csv`, and back in as the catalog and the requests. All came back.
- Odd values of `--max-tapes`, malformed CSV, CR LF and byte-order marks, binary files, links, pipes, a dump given twice, and README.md's examples.
- A file of 9,999 sections with a copy of each, 20,000 dumps of one serial, and 199,800 requests put off. Each took under a second.

No bug was found in `--max-tapes`.

### Bugs, worst first
Each input is a dump, `d`, and a catalog, `c.csv`. Unless it says otherwise, the catalog is:
```
name,date,blocks
X,1987-03-14,100
Y,1987-03-14,100
```

**1. A VOL1 that's joined to the line before it is missed, and the wrong tape is listed with no warning.** `cat a b > d` gives this if `a` has no final line break, and its trailing blanks were dropped:
```
VOL1A00001
HDR1X                A0000100010001000100 87073 00000 000000
EOF1X                A0000100010001000100 87073 00000 000100VOL1A00002
HDR1Y                A0000100010002000100 87073 00000 000000
EOF1Y                A0000100010002000100 87073 00000 000100
```
- Right: `mount d -c c.csv -n Y` lists A00002, or reports damage and refuses (rule 5). No line was lost, so this isn't the gap that the owner accepted.
- Seen: it lists A00001, with nothing on standard error, and exits with 0. `inventory` exits with 0 too. It's the same if the VOL1 follows a short EOF2. It takes a second tape that starts with a section 1 of a higher sequence number.
- If X's labels end in the system code `DECFILE11A`, the end of the serial is also read as millions of blocks. With a catalog of no rows, X is complete with 2000100 blocks, where it has 100.

**2. Asking many times for a file that's on many tapes takes gigabytes.** Each of N tapes, T00000 and on, holds SETUP (sequence 1, a blank set, the same date and count on all) and its own RUNn (sequence 2). The catalog has both rows for each tape, and the command is `mount d -c c.csv -r c.csv`.
- Right: about what it takes with the repeated rows left out of the requests, which gives the same tapes and rows in 0.2 s and 34 MB for 10,000 tapes. SPEC.md has thousands of tapes, and README.md gives 500 MB for ten times as many requests.
- Seen: 494 MB for 2,500 tapes, 1.9 GB for 5,000, and 7.7 GB and 11 s for 10,000. The answer is right if there's the memory. If SETUP's counts differ, so that it's broken, 5,000 tapes and as many requests for it take 6.1 GB, and write 527 MB to standard error.

**3. A refusal gives advice that doesn't work.** The dump is X above, by itself. The catalog has `X,1987-03-14,100` and `X,1988-01-10,200`. The requests are `name,generation,revision` and `X,1,0`.
- Right: a refusal that says what would get the older version, which here is the date.
- Seen: the refusal says "giving the date, generation or revision gets the older version", though two of those were given. Likewise, a request with the date and set gets that advice when the missing row is generation 2 of the same day. The wording comes from an earlier ticket, which promises only that all three together are enough.

**4. A file after IBM's header of zeros can stay on the tape before.** The dump is `VOL1A00001`, X's two labels, a line of `HDR1` and 76 zeros, and Y's two labels.
- Right: Y is broken and damage is reported. NOTES.md says that "files that follow it before a VOL1 are on an unknown tape".
- Seen: Y is complete on A00001, and both commands exit with 0 and no warning.

**5. Identical rows of the catalog are repeated in a reason.** The dump is X, and the catalog has `X,1987-03-14,50` twice.
- Right: "but 50 in the catalog". NOTES.md says that "rows with the same label fields and total count once".
- Seen: "but 50 or 50 in the catalog". Ten such rows push a different total out of the ten that are shown.

### For the owner to decide
These look deliberate, or are hard to avoid. Each was tried, and could hurt a user.
1. **One lost VOL1 line can put a file on the wrong tape.** In bug 1's dump, drop `VOL1A00002`, and Y is listed under A00001 with no warning. If that label is on its own line, but is `V0L1` or has a form feed or a byte-order mark before it, Y is still listed there, with just the general warning about damage. Commenting out such a line, as NOTES.md suggests for damage, silences that too.
2. **A serial that's cut short is believed.** `VOL1A00` sends for a tape A00, with no warning, though its first file's set is A00001.
3. **A newer version whose labels are both garbled gets you the older one,** with exit code 0, unless the catalog lists it. The warning about damage is the same as for damage anywhere else. If its lines are gone, as in a dump that's cut short between files, no damage shows.
4. **A missing row that can't be ordered stops nothing.** With X listed twice on one day, with 100 and 200 blocks, `-n X` is refused. A request that adds the set gets the file of 100 blocks with no warning, though the lost one may be its rewrite.
5. **A broken version can stand for a newer lost file.** With a broken generation 1, a complete generation 2 of 70 blocks, and rows of 70 and 90 blocks for that day, nothing is missing, and `-n X` gets generation 2.
6. **A rewrite that changed no label field can be mixed with the old writing.** A section 1 and a section 2 with the same fields are joined. Only the catalog's total can stop it, since a header's count is normally 0.
7. **A misspelled serial leaves a lost tape in use,** with exit code 0. If the register has ten undumped tapes before `a00001,lost,`, the warning doesn't name it, and A00001 is listed.
8. **A file that runs past `--max-tapes` is put off whole,** where the ticket says that tapes keep their rows. If the first file has two tapes, `-m 1` lists nothing, even when another request needs just one tape. Both are open questions in NOTES.md.
9. **A link in a folder of dumps stops the command** with exit code 2, if it leads to a folder, or to a file outside. For the file, the message says to edit package.stet. Naming the same links as `dumps/*` works.
10. **A column that's ignored can still stop the command,** with exit code 2: a Latin-1 `ü` in it, for which no line is named, or two columns called `note`.

## 2027-01-09, second review, at ff26048
The code is the same as above, so those five bugs are still open. They aren't repeated here.

**Tried,** on the built program:
- About 3,000 generated archives with a register, copies, repeated dumps, lost labels and catalog rows that leave fields out, against a separate model. Each was read with its tapes in two orders. The statuses, totals, tapes, missing rows, 41,388 requests and exit codes all agreed.
- 12,000 dumps with a run of lines lost, repeated, swapped, or replaced by noise or NULs. Nothing panicked. Only lost lines gave a wrong tape, as README.md warns, and see gap 5.
- Text that isn't ASCII in labels and file names, notes that look like labels, CSV that was edited by hand, a dump cut at every byte or replaced during the run, and the inventory piped into `mount` or saved among the dumps.
- 100,000 versions of one name, with as many rows and requests that give every mix of fields (3.5 s, 293 MB), 9,999 sections found four times each, and 200 MB of noise as a dump.

### Bugs, worst first
Only the first changes which files can be recovered. The other three are wrong messages. The catalog, and the two labels each of X and Y, are those of the review above, unless it says otherwise.

**1. One accented letter in a column that isn't read loses a whole tape.** The dump is this VOL1, in UTF-8, and then the labels of X and Y. It has 80 characters, with an owner from column 38 and ANSI's level in column 80:
```
VOL1A00001                           MÜLLER                                    3
```
- Right: X and Y are complete on A00001, as they are if the same dump is saved in Latin-1, or says `MULLER`. README.md says that only columns 5-10 are read, and the line isn't wider than 80 columns.
- Seen: "d:1: the record is wider than 80 columns". Both files are broken, "on a tape whose volume label is lost", and `mount -n X` is refused. A UHL1 of 80 characters with a `µ` in it is called too wide as well, though README.md says that it's passed over.

**2. A file that's in every dump of its tape is said not to be.** One dump is `VOL1A00001` and the labels of X and Y. A second is the same, without X's HDR1.
- Right: Y is broken, as NOTES.md says, with a true reason: the dumps of A00001 differ before it.
- Seen: "section 1 isn't in every dump of its tape". Y's lines are the same in both, so someone who checks the reason finds nothing to mend.

**3. A tie tells you to ask for what you just asked for.** The dump is `VOL1A00001` and X. The catalog has the columns `name,date,blocks,generation,revision,set,sequence`, and the rows `X,1987-03-14,100,1,0,A00001,1` and `X,1987-03-14,50,1,0,A00001,1`. The request is X's complete row from `inventory --csv`.
- Right: a refusal that points to the row of 50 blocks. NOTES.md says that no request works until that row is removed.
- Seen: "nothing shows which of these is newest, so ask for one of them", and then the request's own six fields twice, as complete and as missing. Neither total is shown.

**4. Identical dumps of a tape count twice after damage.** The dump is `VOL1A00001`, X, a line `read error`, and Y with sequence 3. It's given along with a copy of itself.
- Right: the same inventory as from one of them. NOTES.md says that "identical dumps of a tape count once".
- Seen: Y, which is broken either way, has the tapes `1:? 1:?` and a second reason: "section 1 was found more than once: 100 blocks on ?, 100 blocks on ?".

### For the owner to decide
These look deliberate, or are hard to avoid. Each was tried, and could hurt a user.
1. **Ditto marks in a column of notes swallow a row.** After `A00008,lost,,"`, the register's next row, `A00001,lost,,"`, is read as part of a quoted cell. That's valid CSV, but the lost A00001 is listed, with no warning and exit code 0. In the catalog, it hides a newer missing file, and you get the older one.
2. **A slip in the catalog can get you an older version,** with no warning and exit code 0. If `generation` is headed `gen`, it's ignored, so generations 1 and 2 of one day and size count as one row, and the loss of 2 doesn't show even in the inventory. A newer missing row that's spelled `x` doesn't stop `-n X` either.
3. **A date in the future wins.** With X's 1987 labels dated `087073`, which is 2087, `-n X` gets that file and not the one from 1988, with exit code 0. The only warning is that it isn't in the catalog.
4. **`none` in `copy_of` makes all those tapes one family.** Two writings with the same labels and counts, on A00001 and A00004 and on A00002 and A00003, are rightly refused without a register. With that one, the list has A00001 and A00003. The only warning is that no dump has a tape `none`.
5. **A trailer right after a VOL1 is believed, whatever its set.** If the lines from there to the next tape's first trailer are lost, that tape's later files are listed under the first serial, though their set names the other. There's just the general warning about damage.
6. **Any line that starts with `VOL1` is a tape.** After a note `VOL1 reread, no errors` between X and Y, Y is listed on a tape `rerea`, with no warning. A VOL1 that's garbled to `VOL7` is passed over with no sign of damage, and its files can stay on the tape before.
7. **A VOL1 with no files after it breaks every file on that tape,** as when the line is doubled, or a list of the VOL1 lines is kept among the dumps. No damage is reported. When dumps disagree, nothing names their files, so the stale one has to be searched for.
8. **Adding a safety copy's dump can break a complete file.** One line of noise after the copy's VOL1 puts its section on an unknown tape. A file of two sections is then refused, though its originals are sound and the counts agree.
9. **A trailer that's cut after columns 60 to 76 loses its millions,** with no sign of damage. If the catalog doesn't list it, a file of 1,000,100 blocks is complete with 100.
10. **Some harmless CSV stops the command,** with exit code 2: a line of blanks, or an empty last column in the requests, which the catalog may have. And a catalog's `'007` is read as `007`, so a file that really has that name is shown as not listed, beside a missing row.
