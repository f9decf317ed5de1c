# tapechain

Reads text dumps of tape labels, chains the sections of files that span several tapes, and compares them with a catalog. It prints an inventory of complete, unavailable, broken and missing files, or the tapes to mount to recover some of them. It changes no files.

Build it with `stet release -o out/tapechain`, and try it on the sample:

```
$ out/tapechain inventory sample/dumps --catalog sample/catalog.csv
STATUS    NAME         DATE        GENERATION  REVISION  SET     SEQUENCE  BLOCKS  CATALOG  TAPES
complete  CALIB.DAT    1987-03-13           1         0  A00017         1     310  agrees   1:A00017
complete  CALIB.DAT    1988-01-10           1         0  B00203         1     325  agrees   1:B00203
complete  RUN0042.RAW  1987-03-14           1         0  A00017         2   22500  agrees   1:A00017 2:A00018
broken    RUN0043.RAW  1987-03-15           1         0  A00017         3          listed   1:A00018
  - section 1 continues on a tape that wasn't found
missing   RUN0044.RAW  1987-03-16                                                  listed
  - it's in the catalog, with a block count of 9000, but not on the tapes

3 complete, 1 broken, 1 missing

$ out/tapechain mount sample/dumps --catalog sample/catalog.csv --requests sample/requests.csv
MOUNT  TAPE    SEQUENCE  NAME         DATE        GENERATION  REVISION  SET     SECTION  BLOCKS
    1  A00017         1  CALIB.DAT    1987-03-13           1         0  A00017  1 of 1      310
                      2  RUN0042.RAW  1987-03-14           1         0  A00017  1 of 2    18000
    2  A00018         2  RUN0042.RAW  1987-03-14           1         0  A00017  2 of 2     4500

2 tapes to mount, for 2 of 2 requests
```

`inventory --csv` writes the same table for a spreadsheet. `mount --name CALIB.DAT` asks for a file without a file of requests, and is the only option that can be repeated. Damage in the dumps, and the reason for each refused request, go to standard error. If a broken or unavailable version is refused several times, only the first refusal says what's wrong with it.

The exit code is 0 if all is well, and 1 if `inventory` found damage or a file that isn't complete, or `mount` refused or put off a request. It's 2 if an argument or an input can't be used, 3 if the output couldn't be written, and 141 if the program that was reading it has gone.

## A trolley at a time
`mount` takes `-m N` or `--max-tapes N`, from 1 to 999999, and stops the list after its Nth tape. The versions, the copies and the order of the tapes are the same as without it. Each request whose file drops off is put off, with a line on standard error, so those are the ones to ask for next time:

```
$ out/tapechain mount sample/dumps -c sample/catalog.csv -n RUN0042.RAW -n CALIB.DAT --max-tapes 2
tapechain: put off CALIB.DAT: it's beyond the limit of 2 tapes
MOUNT  TAPE    SEQUENCE  NAME         DATE        GENERATION  REVISION  SET     SECTION  BLOCKS
    1  A00017         2  RUN0042.RAW  1987-03-14           1         0  A00017  1 of 2    18000
    2  A00018         2  RUN0042.RAW  1987-03-14           1         0  A00017  2 of 2     4500

2 tapes to mount, for 1 of 2 requests, 1 put off
```

**A list never has part of a file.** One that runs past the limit is put off whole, and the tapes that were there only for it are left out, so a list can be shorter than the limit. A file that has more than N tapes holds up itself and all that come after it, until you raise the limit or leave it out of the requests.

## Lost tapes and safety copies
Both commands take a register of tapes, with `-t` or `--tapes`. Keep the dump of a tape that's lost, and mark the tape there, since removing its dump can get you an older version. In this one, A00018 can't be read but has a copy, and B00203 is lost:

```
$ cat sample/tapes.csv
serial,state,copy_of
A00018,unreadable,
B00203,lost,
C00018,ok,A00018

$ out/tapechain inventory sample/dumps sample/copies -c sample/catalog.csv -t sample/tapes.csv
STATUS       NAME         DATE        GENERATION  REVISION  SET     SEQUENCE  BLOCKS  CATALOG  TAPES
complete     CALIB.DAT    1987-03-13           1         0  A00017         1     310  agrees   1:A00017
unavailable  CALIB.DAT    1988-01-10           1         0  B00203         1     325  agrees   1:B00203
  - section 1 has no usable tape: B00203 is lost
complete     RUN0042.RAW  1987-03-14           1         0  A00017         2   22500  agrees   1:A00017 2:C00018
broken       RUN0043.RAW  1987-03-15           1         0  A00017         3          listed   1:C00018
  - section 1 continues on a tape that wasn't found
missing      RUN0044.RAW  1987-03-16                                                  listed
  - it's in the catalog, with a block count of 9000, but not on the tapes

2 complete, 1 unavailable, 1 broken, 1 missing

$ out/tapechain mount sample/dumps sample/copies -c sample/catalog.csv -t sample/tapes.csv -n RUN0042.RAW
MOUNT  TAPE    SEQUENCE  NAME         DATE        GENERATION  REVISION  SET     SECTION  BLOCKS
    1  A00017         2  RUN0042.RAW  1987-03-14           1         0  A00017  1 of 2    18000
    2  C00018         2  RUN0042.RAW  1987-03-14           1         0  A00017  2 of 2     4500

2 tapes to mount, for 1 of 1 request
```

A section that's on several tapes of one family counts once, if one copy is sound and no count or kind of trailer differs. It's read from the usable sound copy with the lowest serial, and TAPES lists the other usable ones after `also on`. A file that would be complete, but has a section with no usable sound copy, is `unavailable`. So here a request for CALIB.DAT is refused, and doesn't get the version from 1987.

**The register is trusted.** A copy that was made before a rewrite that left the labels the same is taken for a good one.

## Inputs
**Dumps** are files, or folders of them, with one ANSI or IBM standard label on each line. A file can hold several tapes, each starting with its VOL1. Other standard labels, blank lines and lines that start with `#` or `*` are passed over, and so is a byte-order mark that starts a dump.

A line is damage if `VOL1` and six capital letters or digits begin after its first column, other than in a comment or in a file's name or set. That happens when dumps are joined, and the first has no final line break. None of the line is read, and the tape is unknown until the next VOL1. Put the line break back to get those files.

A line that's valid UTF-8 has one column for each character, and any other line has one for each byte. A serial, a name or a set has to be printable ASCII.

| Label | Columns that are read |
|-|-|
| VOL1 | 5-10 the tape's serial |
| HDR1, and the trailers EOF1 (the file ends) and EOV1 (it continues on another tape) | 5-21 name, 22-27 set, 28-31 section, 32-35 sequence, 36-39 generation, 40-41 revision, 42-47 date as `cyyddd`, 55-60 blocks, 77-80 millions of blocks |

With a blank century, the years 60 to 99 are 19yy, and 00 to 59 are 20yy. A century of 0 is 20yy, 1 is 21yy, and so on.

**The catalog** is a CSV file with the columns `name`, `date` (YYYY-MM-DD or `undated`) and `blocks`, the total of all the file's sections. It may also have `generation`, `revision`, `set` and `sequence`, to tell apart versions from the same day.

**The register** is a CSV file with the columns `serial`, `state` and `copy_of`, and any others are ignored. The state is `lost`, `unreadable`, `ok` or empty, in any letter case. A tape needs no row, and is usable unless it's lost or unreadable. `copy_of` is empty, or names the tape that this one was copied from. Tapes that it links, directly or through others, dumped or not, are a family. An empty serial, one that no label could hold, another state, a second row for a serial or a loop of copies stops the command. Serials that no dump has get one warning, which doesn't change the exit code.

**Requests** have the catalog's columns, but need only `name`, so rows from a CSV inventory will do. A request gets the newest version that has the name and the other label fields that are filled in. It's refused if that version is unavailable, broken or missing, if its total isn't the request's `blocks`, or if nothing shows which is newest. It's also refused if a missing row of the catalog is newer than that version, and agrees with the request in every label field that both give. Giving the older version's date, generation and revision then gets it.

**Ditto marks** can't be used in the register, the catalog or the requests, since CSV takes all that's between two of them for one cell. A quoted cell that runs over a line break stops the command if its opening `"` is followed at once by a comma or the line's end. **Other stray quotes can still hide rows,** with no warning. A cell that starts with `"wet`, or with a `"` and a blank, takes in every row up to the next quote that ends a cell.

NOTES.md has the finer rules.

## What the labels can't show
**Which of several rows a broken version is.** It stands for one row only, and the rest are shown as missing. That row is chosen by a fixed order, so the one that's shown as missing may really be the broken version, and the lost file another. Giving the rows their generation, revision, set and sequence tells them apart.

**That a dump has lost a change of tape.** If a VOL1 is lost or garbled, a file can be listed under the tape before. That happens if the file's sequence number is higher and no damage shows, or if it's the next file in the same set. Keeping one tape to a dump file avoids it. A VOL1 that's joined to the line before it still goes unseen, and is as good as lost, if:
- that line is a comment.
- its serial has fewer than six characters, or any that isn't a capital letter or a digit.
- that line is a header or a trailer that was cut off before the end of its set, in column 27. The line then shows only as a label that can't be read.

## What's proved, and what's tested
The proofs start from what was read: the tapes and sections in the dumps, and the rows of the catalog, the register and the requests. Reading those is only tested, apart from the first rule. Four limits apply to all the rules below:
- **A version whose labels are all lost or garbled isn't seen.** Unless the catalog lists it, a request gets the older one, with exit code 0. There's a warning if the dumps show damage.
- **A version is known only by its labels:** the name, date, generation, revision, set and sequence. Two writings that share all six are one version, so their sections can be joined.
- **A header's count of 0 agrees with any trailer,** and 0 is what a header normally says. So the catalog's total is usually the only check on a file's blocks.
- **Newer means a later date, then a higher generation, then a higher revision.** If the field that would decide is left out of either file, or is `undated` or generation 0, neither is newer.

**The dumps** (src/dump.stet): once a line is found to have a joined VOL1, or to be IBM's header of zeros, no known tape gains a section until a VOL1 is read. Finding such lines is only tested.

**The register** (src/register.stet), given one row at most for each serial: each tape has the state in its row, and the family of the tape that it was copied from. A tape that isn't a copy starts a family of its own, and one with no row is usable.

**The inventory** (src/survey.stet, and the modules that it joins):
- It has every version that was read, the missing rows of the catalog, and nothing else.
- Each version has one chain of sections. A chain holds only sections that were read, and never mixes versions.
- A section is taken to be on a tape exactly when all the dumps of that tape have the same sections, up to and including it.
- A copy of a section is sound if it's on a known tape, and has a header and a trailer whose counts agree. Copies count as one section exactly when at least one is sound, no count or kind of trailer differs, and they're in one family or the file fits on one tape.
- For such a section, the chain has one sound copy, on a usable tape if there is one. The other usable sound copies are its spares. Any other section is in the chain as often as it was found.
- A file is complete exactly when its sections are sound, are on usable tapes, and run from 1 without a gap to an end-of-file trailer. If the catalog lists the file, a row there also has to have the same total. It's unavailable exactly when all that's wrong is a tape that isn't usable.
- A row of the catalog is missing exactly when it matches no complete or unavailable version with its total, and no broken version stands for it.
- A broken version stands for one row at most, which matches it. A row is missing only if every broken version that it matches stands for another row.

**Requests** (src/selection.stet and src/recovery.stet), before any limit puts some off:
- A request's matches are the versions and missing rows that have all the label fields that it gives. It's met exactly when one match is newer than all the others, is complete, has the request's block count if it gives one, and no missing row that could be the file is newer. It gets that match.
- A version or row could be the file if it agrees with the request in every label field that both give. Nothing in the inventory that could be the file is newer than the version that the request gets. No row of the catalog that the request matches has a later date.
- Any other request gets the right kind of refusal. A tie names only matches that no other is newer than. If a missing row stops the request, no other missing row that could be the file is newer than the one that's named.
- Marking tapes lost or unreadable, while the families stay the same, gets each request the same version or a refusal. One that was refused is still refused.

**The mounting list** (src/mounting.stet and src/mounting_report.stet), with a limit or without:
- It has each tape once, and none that the register has as lost or unreadable.
- It has every section of the files that the requests get, once and under that section's tape, and nothing else.
- A file's tapes come one right after another, and each tape's files are in order of their sequence numbers.
- Putting the tapes in that order always ends, and never panics, however damaged the dumps are.
- The table has a row for each of those sections, in that order. If `mount` exits with 0 or 1, it has printed the whole table and a last line. The code is then 0 exactly when every request is met.

**The limit** (src/mounting.stet and src/recovery.stet):
- The list never has more tapes than the limit. If it had no more than that anyway, its tapes, rows and answers are unchanged.
- A request is put off exactly when it would be met, and a section of its file is on a tape beyond the limit. Every other request gets the same version and copies, or the same refusal, as without the limit.
- Each tape that stays keeps its number, and just the rows of the files that aren't put off.

Only tested:
- Finding and reading the files, and parsing the command line, labels and CSV. That includes counting columns, and finding ditto marks.
- Pairing headers with trailers, that every label ends up in a section, and deciding which tape a section is on after other damage. A VOL1 that's missed can leave a file on the wrong tape, as above.
- That main passes the inputs that it read to these steps, runs the command that was asked for, and gives `inventory` the right exit code.
- Which row a broken version stands for, if there's a choice. That's compared with a slow model on generated catalogs.
- That a register is refused just for the mistakes above, that changing a state leaves its families the same, and the warning about its serials.
- That the copy with the lowest serial is the one that's read or shown, the order of the spares, and the reasons for an unavailable file. Those are compared with a slow model on generated copies.
- Which problems a broken file is said to have, that the inventory is in order and repeats no entry, and the order of tapes that no file links.
- The mounting list's headings, dates and last line, and lining up its columns. The inventory's text and CSV.
- The wording of warnings, and that they reach standard error. It's proved only that there's a message for each request that's refused or put off.
- That asking for a file again changes neither the tapes to mount nor their rows.
- Speed. Memory is measured by hand.

Apart from putting the tapes in order, the proofs are about runs that finish. Indexes, sums and a few lookups are checked at run time, and a failed check stops the command with exit code 101.

The tests include generated histories of tapes that are written, copied, lost and garbled, which are checked against the printed list. Cutting that list at each limit is compared with a slow model. Scripts run the built program on 20,000 dumps with 200,000 files, where each command takes about 2 seconds or less, and about 500 MB, on 50,000 versions that share a name and a day, on a register of 20,000 tapes in one family, and on 100,000 requests for a file that's on 5,000 tapes, which take about 0.2 seconds and 100 MB or less. None of them uses a real laboratory's dumps.
