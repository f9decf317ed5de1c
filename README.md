# tapechain

Reads text dumps of tape labels, chains the sections of files that span several tapes, and compares them with a catalog. It prints an inventory of complete, broken and missing files, or the tapes to mount to recover some of them. It changes no files.

Build it with `stet release -o out/tapechain`, and try it on the sample:

```
$ out/tapechain inventory sample/dumps --catalog sample/catalog.csv
STATUS    NAME         DATE        GENERATION  REVISION  SET     SEQUENCE  BLOCKS  CATALOG  TAPES
complete  CALIB.DAT    1987-03-13           1         0  A00017         1     310  agrees   1:A00017
complete  CALIB.DAT    1988-01-10           1         0  B00203         1     325  agrees   1:B00203
complete  RUN0042.RAW  1987-03-14           1         0  A00017         2   22500  agrees   1:A00017 2:A00018
broken    RUN0043.RAW  1987-03-15           1         0  A00017         3          listed   1:A00018
  - section 1 continues on a tape that wasn't found
missing   RUN0044.RAW  1987-03-16                                                  listed
  - it's in the catalog, with a block count of 9000, but not on the tapes

3 complete, 1 broken, 1 missing

$ out/tapechain mount sample/dumps --catalog sample/catalog.csv --requests sample/requests.csv
MOUNT  TAPE    SEQUENCE  NAME         DATE        GENERATION  REVISION  SET     SECTION  BLOCKS
    1  A00017         1  CALIB.DAT    1987-03-13           1         0  A00017  1 of 1      310
                      2  RUN0042.RAW  1987-03-14           1         0  A00017  1 of 2    18000
    2  A00018         2  RUN0042.RAW  1987-03-14           1         0  A00017  2 of 2     4500

2 tapes to mount, for 2 of 2 requests
```

`inventory --csv` writes the same table for a spreadsheet. `mount --name CALIB.DAT` asks for a file without a file of requests, and can be repeated. Damage in the dumps, and the reason for each refused request, go to standard error.

The exit code is 0 if all is well, and 1 if `inventory` found damage or a file that isn't complete, or `mount` refused a request. It's 2 if an argument or an input can't be used, and 3 if the output couldn't be written.

## Inputs
**Dumps** are files, or folders of them, with one ANSI or IBM standard label on each line. A file can hold several tapes, each starting with its VOL1. Other standard labels, blank lines and lines that start with `#` or `*` are passed over.

| Label | Columns that are read |
|-|-|
| VOL1 | 5-10 the tape's serial |
| HDR1, and the trailers EOF1 (the file ends) and EOV1 (it continues on another tape) | 5-21 name, 22-27 set, 28-31 section, 32-35 sequence, 36-39 generation, 40-41 revision, 42-47 date as `cyyddd`, 55-60 blocks, 77-80 millions of blocks |

**The catalog** is a CSV file with the columns `name`, `date` (YYYY-MM-DD or `undated`) and `blocks`, the total of all the file's sections. It may also have `generation`, `revision`, `set` and `sequence`, to tell apart versions from the same day.

**Requests** have the same columns, but need only `name`, so rows from a CSV inventory will do. A request gets the newest version that matches the cells that are filled in. If that version is broken or missing, or nothing shows which is newest, the request is refused.

NOTES.md has the finer rules, and the questions that are open.

## What's proved, and what's tested
Proved, for any sections, catalog and requests, once they've been read:
- Every version that has a section gets a chain, and every chain is in the inventory. A chain holds only sections that were read, and never mixes versions.
- A file is complete exactly when its chain runs from section 1 without a gap to an end-of-file trailer, each section is on a known tape and has a header and a trailer whose counts agree, and, if the catalog lists the file, a row there has the same total.
- A request is met exactly when one matching version is newer than all the others and is complete, and it gets that version. Of two different dates, the later is the newer.
- The plan for a mounting list has each tape once. It has every section of the chosen files under that section's tape, and nothing else.

Only tested:
- Reading labels and CSV, pairing headers with trailers, and deciding which tape a section is on after damage or repeated dumps.
- That no section is left out of its chain, apart from spare copies, and that the counts of copies agree.
- Matching a row that leaves fields out, and ordering versions within a day. The proofs above take both as they're written.
- Finding the catalog's missing files.
- The order of the tapes, how the commands join these steps, and all that's printed.

The tests include generated histories of tapes that are written, lost and garbled, and a run on 20,000 dumps with 200,000 files, where each command takes about 2 seconds or less, and 500 MB. None of them uses a real laboratory's dumps.
