# tapechain

tapechain helps you get files back from an archive of old magnetic tapes, where one file may span several tapes and may have been written more than once. You give it text dumps of the tapes' labels, and a catalog of the files that ought to be there. It tells you which files are complete, and which tapes to mount to recover the ones that you want. It changes no files.

## What's on a tape
- A **label** is a record of 80 columns that describes a tape or a file on it. A **dump** is a text file with one label on each line.
- A tape starts with a label called **VOL1**, which gives the tape's **serial**, such as A00017.
- A **section** is the part of a file that's on one tape. A file's sections are numbered from 1.
- Each section has a **header** (HDR1) before it, and a **trailer** after it that counts its blocks of data. The trailer is EOF1 if the file ends there, and EOV1 if it continues on another tape.
- A **set** is a series of files that were written one after another, and is usually named after its first tape. A file's **sequence** number is its place in the set.
- A **version** is one writing of a file. It's known by six label fields: the name, date, generation, revision, set and sequence. The **generation** and the **revision** are numbers that can go up when a file is rewritten.

## Try it
Run these commands from the top of this project. Build the program with `stet release -o out/tapechain`, and then take an inventory of the sample archive:

```
$ out/tapechain inventory sample/dumps --catalog sample/catalog.csv
STATUS    NAME         DATE        GENERATION  REVISION  SET     SEQUENCE  BLOCKS  CATALOG  TAPES
complete  CALIB.DAT    1987-03-13           1         0  A00017         1     310  agrees   1:A00017
complete  CALIB.DAT    1988-01-10           1         0  B00203         1     325  agrees   1:B00203
complete  RUN0042.RAW  1987-03-14           1         0  A00017         2   22500  agrees   1:A00017 2:A00018
broken    RUN0043.RAW  1987-03-15           1         0  A00017         3          listed   1:A00018
  - section 1 continues on a tape that wasn't found
missing   RUN0044.RAW  1987-03-16                                                  listed
  - it's in the catalog, with a block count of 9000, but not on the tapes

3 complete, 1 broken, 1 missing
```

Each row is a version or a missing file, and TAPES gives the tape that holds each of its sections. The lines below a row say what's wrong with it.

| Status | What it means |
|-|-|
| complete | Its sections run from 1 to the end of the file without a gap, and each has both its labels and is on a known, usable tape. Its block counts agree with each other and with the catalog. A file that the catalog doesn't have can be complete, and is marked `not listed`. |
| unavailable | It would be complete, but it needs a tape that you've marked as lost or unreadable. |
| broken | It's on the tapes, but something is wrong with its sections or its block counts. |
| missing | It's a row of the catalog that no version on the tapes accounts for. |

To recover files, ask for a mounting list. These requests are for the newest RUN0042.RAW, and for the older CALIB.DAT:

```
$ cat sample/requests.csv
name,date
RUN0042.RAW,
CALIB.DAT,1987-03-13

$ out/tapechain mount sample/dumps --catalog sample/catalog.csv --requests sample/requests.csv
MOUNT  TAPE    SEQUENCE  NAME         DATE        GENERATION  REVISION  SET     SECTION  BLOCKS
    1  A00017         1  CALIB.DAT    1987-03-13           1         0  A00017  1 of 1      310
                      2  RUN0042.RAW  1987-03-14           1         0  A00017  1 of 2    18000
    2  A00018         2  RUN0042.RAW  1987-03-14           1         0  A00017  2 of 2     4500

2 tapes to mount, for 2 of 2 requests
```

Mount the tapes in that order, and read the sections that are listed for each. To ask for a file without a file of requests, write `--name CALIB.DAT`, which is the only option that can be repeated. To get the inventory for a spreadsheet, write `inventory --csv`.

Damage in the dumps, such as a line that can't be read, is reported on standard error. So is the reason for each refused request. If a broken or unavailable version is refused several times, only the first refusal says what's wrong with it.

The exit code is 0 if all is well, and 1 if `inventory` found damage or a file that isn't complete, or `mount` refused or put off a request. It's 2 if an argument or an input can't be used, 3 if the output couldn't be written, and 141 if the program that was reading it has gone.

## Inputs
**Dumps** are files, or folders of them, with ANSI X3.27 or IBM standard labels. A file can hold several tapes, each starting with its VOL1. Other standard labels, blank lines and lines that start with `#` or `*` are passed over, and so is a byte-order mark that starts a dump.

| Label | Columns that are read |
|-|-|
| VOL1 | 5-10 the tape's serial |
| HDR1, EOF1 and EOV1 | 5-21 name, 22-27 set, 28-31 section, 32-35 sequence, 36-39 generation, 40-41 revision, 42-47 date as `cyyddd`, 55-60 blocks, 77-80 millions of blocks |

A date is a century, a year and a day of that year. With a blank century, the years 60 to 99 are 19yy, and 00 to 59 are 20yy. A century of 0 is 20yy, 1 is 21yy, and so on.

A line that's valid UTF-8 has one column for each character, and any other line has one for each byte. A serial, a name or a set has to be printable ASCII.

A line is damage if `VOL1` and six capital letters or digits begin after its first column, other than in a comment or in a file's name or set. That happens when dumps are joined, and the first has no final line break. None of the line is read, and the tape is unknown until the next VOL1. Put the line break back to get those files.

**The catalog** is a CSV file with the columns `name`, `date` (YYYY-MM-DD or `undated`) and `blocks`, which is the total of all the file's sections. It may also have `generation`, `revision`, `set` and `sequence`, to tell apart versions from the same day. Any other columns are ignored.

**Requests** have the catalog's columns, but need only `name`, so rows from a CSV inventory will do. A request gets the newest version that has the name and the other label fields that are filled in. Newer means a later date, then a higher generation, then a higher revision. If the field that would decide is left out of either file, or is `undated` or generation 0, neither is newer.

A request is refused if that version is unavailable, broken or missing, if its total isn't the request's `blocks`, or if nothing shows which is newest. It's also refused if a missing row of the catalog is newer than that version, and could be the file, which means that it agrees with the request in every label field that both give. The refusal names the newest such row, and giving the older version's date, generation and revision then gets that version.

**The register** is optional, and says which tapes are lost and which are copies. It's a CSV file with the columns `serial`, `state` and `copy_of`, and any others are ignored. The state is `lost`, `unreadable`, `ok` or empty, in any letter case. A tape needs no row, and is usable unless it's lost or unreadable. `copy_of` is empty, or names the tape that this one was copied from. Tapes that it links, directly or through others, dumped or not, are a **family**.

An empty serial, one that no label could hold, another state, a second row for a serial or a loop of copies stops the command. Serials that no dump has get one warning, which doesn't change the exit code.

**Ditto marks** can't be used in the register, the catalog or the requests, since CSV takes all that's between two of them for one cell. A quoted cell that runs over a line break stops the command if its opening `"` is followed at once by a comma or the line's end.

NOTES.md has the finer rules.

## Lost tapes and safety copies
Both commands take a register, with `-t` or `--tapes`. Keep the dump of a tape that's lost, and mark the tape in the register, since removing its dump can get you an older version. In this one, A00018 can't be read but has a copy, and B00203 is lost:

```
$ cat sample/tapes.csv
serial,state,copy_of
A00018,unreadable,
B00203,lost,
C00018,ok,A00018

$ out/tapechain inventory sample/dumps sample/copies -c sample/catalog.csv -t sample/tapes.csv
STATUS       NAME         DATE        GENERATION  REVISION  SET     SEQUENCE  BLOCKS  CATALOG  TAPES
complete     CALIB.DAT    1987-03-13           1         0  A00017         1     310  agrees   1:A00017
unavailable  CALIB.DAT    1988-01-10           1         0  B00203         1     325  agrees   1:B00203
  - section 1 has no usable tape: B00203 is lost
complete     RUN0042.RAW  1987-03-14           1         0  A00017         2   22500  agrees   1:A00017 2:C00018
broken       RUN0043.RAW  1987-03-15           1         0  A00017         3          listed   1:C00018
  - section 1 continues on a tape that wasn't found
missing      RUN0044.RAW  1987-03-16                                                  listed
  - it's in the catalog, with a block count of 9000, but not on the tapes

2 complete, 1 unavailable, 1 broken, 1 missing

$ out/tapechain mount sample/dumps sample/copies -c sample/catalog.csv -t sample/tapes.csv -n RUN0042.RAW
MOUNT  TAPE    SEQUENCE  NAME         DATE        GENERATION  REVISION  SET     SECTION  BLOCKS
    1  A00017         2  RUN0042.RAW  1987-03-14           1         0  A00017  1 of 2    18000
    2  C00018         2  RUN0042.RAW  1987-03-14           1         0  A00017  2 of 2     4500

2 tapes to mount, for 1 of 1 request
```

A copy of a section is **sound** if it's on a known tape, and has a header and a trailer whose counts agree. A section that's on several tapes counts once if one copy is sound, no count or kind of trailer differs, and either the tapes are in one family or the file fits on one tape. It's read from the usable sound copy with the lowest serial, and TAPES lists the other usable ones after `also on`. If no sound copy is usable, the file is unavailable. So here a request for CALIB.DAT is refused, and doesn't get the version from 1987.

## A trolley at a time
If you can fetch only so many tapes at once, give `mount` the option `-m N` or `--max-tapes N`, from 1 to 999999. It stops the list after its Nth tape. The versions, the copies, the refusals and the order of the tapes are the same as without it. Each request whose file drops off is put off, with a line on standard error, so those are the ones to ask for next time:

```
$ out/tapechain mount sample/dumps -c sample/catalog.csv -n RUN0042.RAW -n CALIB.DAT --max-tapes 2
tapechain: put off CALIB.DAT: it's beyond the limit of 2 tapes
MOUNT  TAPE    SEQUENCE  NAME         DATE        GENERATION  REVISION  SET     SECTION  BLOCKS
    1  A00017         2  RUN0042.RAW  1987-03-14           1         0  A00017  1 of 2    18000
    2  A00018         2  RUN0042.RAW  1987-03-14           1         0  A00017  2 of 2     4500

2 tapes to mount, for 1 of 2 requests, 1 put off
```

A list never has part of a file. One that runs past the limit is put off whole, and the tapes that were there only for it are left out, so a list can be shorter than the limit. A file that has more than N tapes holds up itself and all that come after it, until you raise the limit or leave it out of the requests.

## Limits
The program knows only what the labels, the catalog and the register say, so they can mislead it.

**A version whose labels are all lost or garbled isn't seen.** Unless the catalog lists it, a request gets the older one, with exit code 0. There's a warning if the dumps show damage.

**Two writings that share all six label fields are one version,** so their sections can be joined. Such a rewrite shows in the labels only if it left a section behind twice. The register is trusted too, so a copy that was made before such a rewrite is taken for a good one.

**The catalog's total is usually the only check on a file's blocks.** A header's count of 0 agrees with any trailer, and 0 is what a header normally says.

**The labels can't show which row of the catalog a broken version is.** It stands for one row only, and the rest are shown as missing. That row is chosen by a fixed order, so the one that's shown as missing may really be the broken version, and the lost file another. Giving the rows their generation, revision, set and sequence tells them apart.

**A file can be listed under the tape before, if a VOL1 is lost or garbled.** That happens if the file's sequence number is higher and no damage shows, or if it's the next file in the same set. Keeping one tape to a dump file avoids it. A VOL1 that's joined to the line before it goes unseen, and is as good as lost, if:
- that line is a comment.
- its serial has fewer than six characters, or any that isn't a capital letter or a digit.
- that line is a header or a trailer that was cut off before the end of its set, in column 27. The line then shows only as a label that can't be read.

**Some slips are believed,** often with no warning:
- A misspelled optional column in the catalog is ignored, and a misspelled name is taken for another file. Either can hide a newer file that's missing, and get you an older one.
- A misspelled serial in the register leaves a lost tape in use. Writing `none` in `copy_of` makes all those tapes one family. The only sign of either is the warning about serials that no dump has, which names just the first ten.
- A serial that's cut short, as in `VOL1A00`, sends you for a tape A00.
- A trailer that has lost its last columns loses its millions of blocks. If the catalog doesn't list the file, it's complete with too few.
- A note in a dump that starts with `VOL1` is taken for a new tape.
- A date in the future makes its version the newest.
- A stray quote that isn't a ditto mark can hide rows of a CSV file. A cell that starts with `"wet`, or with a `"` and a blank, takes in every row up to the next quote that ends a cell.

**Some slips break sound files.** A doubled VOL1 looks like a second, empty dump of its tape, which can break every file on it. Noise at the start of a copy's dump puts its sections on an unknown tape, which can break a file whose originals are sound.

**Some harmless inputs stop the command,** with exit code 2. One is a link in a folder of dumps that leads to a folder, or to a file outside. Naming the link on the command line works. Another is a Latin-1 letter such as `ü` anywhere in a CSV file, so save those as UTF-8.

## What's proved, and what's only tested
You can rely on this: if the inputs were read rightly, a file on the mounting list is complete by its labels, has all of its sections on the list, and is the newest version in the dumps that fits your request. That's proved, which means that the compiler has checked it for every possible input. Reading the inputs is only tested, on examples and on generated cases. So the proofs start from the tapes, sections and rows that were read, and all of the limits above still apply.

### Proved
**A file is complete just when its labels, the catalog and the register bear that out,** as the table above says. Sections of different versions are never mixed. A section counts as being on a tape only if all the dumps of that tape agree up to and including it. Copies count once just as described above, by the register's states and families, and a usable sound copy is chosen whenever there is one.

**Nothing drops out of the inventory, and nothing is made up.** It has every version that was read. A row of the catalog is shown as missing just if it has no complete or unavailable version with its total, and no broken version stands for it. A broken version stands for one row at most.

**You never get an older version in place of a newer one that the inventory shows,** if that one could be your file. A request is met or refused just as described above, and a refusal is of the right kind. Marking tapes lost or unreadable, while the families stay the same, gets you the same version or a refusal, and never a file that was refused before.

**The mounting list has just the tapes and sections that you need.** It has each tape once, and none that the register has as lost or unreadable. A file's tapes come one right after another, and each tape's files are in order of their sequence numbers. If `mount` exits with 0 or 1, it has printed the whole list, and the code is 0 just when every request is met.

**A limit on tapes only puts requests off.** The list never has more tapes than the limit, and a request is put off just if it would be met but needs a tape beyond it. Every other request gets the same version and copies, or the same refusal, and each tape that stays keeps its number.

**One rule of reading is proved.** Once a line is found to have a joined VOL1, or to be the header of zeros that IBM's systems write on an unused tape, no known tape gains a section until a VOL1 is read. Finding such lines is only tested.

These proofs are about runs that finish. Only putting the tapes in order is proved to always finish, however damaged the dumps are. Indexes, sums and a few lookups are checked as the program runs, and a failed check stops it with exit code 101.

### Only tested
- Reading is only tested. That covers finding the files, parsing the command line, the labels and the CSV, and finding ditto marks and mistakes in the register. It also covers pairing headers with trailers, losing no label, and deciding which tape a section is on after damage.
- Tests check that each command is given the inputs that were read, and that `inventory` has the right exit code.
- Two choices are compared with slow, simple models on generated cases: which row a broken version stands for, and that the copy with the lowest serial is the one that's read. So are the order of the other copies, and the reasons for an unavailable file.
- Most of what's printed is only tested. That covers the inventory's text, CSV and order, that it repeats no entry, and which problems a broken file is said to have. It also covers the mounting list's headings, dates, columns and last line, and the order of tapes that no file links.
- It's proved that a message is made for each request that's refused or put off. The wording of all warnings, and that they reach standard error, are only tested.
- Tests check that asking for a file again changes neither the tapes to mount nor their rows, and that changing a tape's state leaves the families the same.

The tests include generated histories of tapes that are written, copied, lost and garbled, which are checked against the printed list. Scripts run the built program on large inputs, and memory is measured by hand. With 20,000 dumps and 200,000 files, each command takes about 2 seconds or less, and about 500 MB. With 100,000 requests for a file that's on 5,000 tapes, `mount` takes about 0.2 seconds and 100 MB or less. No test uses a real laboratory's dumps.

To check a change, run `stet prove --thorough`, and then `stet test --thorough --scripts`. The proved claims are beside the code, and src/survey.stet and src/recovery.stet have the main ones. The tests of whole commands are in src/end_to_end/, by subject, and the scripts are in test/.
