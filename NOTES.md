# Notes

## Open questions
None.

## Rules that must always hold
1. A file is called complete only if its sections run from 1, without a gap, to an end-of-file trailer, and its block counts agree with each other and with the catalog.
2. Sections of different versions are never mixed.
3. A mounting list has each tape once, and none that's lost, unreadable or not needed. It has every section of each file that it recovers, under the tape that holds it. README.md says how slips in the inputs can break this.
4. I never get an older version, or a broken one, in place of the one that I asked for. So I get none if the inventory shows a newer one, on the tapes or missing, that could be my file. Damage in the dumps can hide a newer version, and gets a warning.
5. Nothing drops out unseen. Every version on the tapes is in the inventory. Every row of the catalog has a complete or unavailable version with its total, or has a broken version that stands for no other row, or is shown as missing. Every request is recovered, or else refused or put off with a reason.
6. Marking a tape lost or unreadable gets me the same version or a refusal, and never a file that was refused before. With a limit, marking can change whether that version is put off.
7. A mounting list never has more tapes than the limit. The limit never gets me a different version or copy, or a file that's refused without it.
8. After a joined VOL1 or a header of zeros, no file is put on a known tape until the next VOL1. README.md says which joins go unseen.
9. A lone ditto mark never hides a row.
10. Asking for a file again changes neither the tapes to mount nor their rows.

## Other rules
**Dumps**
- Hidden files and folders inside a folder of dumps are passed over.
- A line that can't be read, or is wider than 80 columns, is reported as damage, and reading goes on. So is a file with no labels.
- A file's name and set, where a VOL1 isn't taken to be joined, are columns 5-27 of any line that starts with HDR1, EOF1 or EOV1, even if the rest of it can't be read. What counts is the column of the V.
- Columns 77-80 count millions of blocks if they hold a number, which has to end in column 80. Any other text there is ignored.
- A header and a trailer that differ in version or section number count as two sections, each lacking a label.
- A section's tape is unknown, as is that of all up to the next VOL1, if it can't follow the section before it: it isn't a section 1, its sequence number isn't higher, or the one before was continued, even by a trailer that doesn't match its header. After any damage, it also has to be the very next file in the same set. After noise or a line that's too wide, the one before has to have ended too. Damage before a tape's first section makes the tape unknown, unless all that's wrong is that section's header. Any other section stays on the tape before, even if it's from another set.
- Mending or commenting out a damaged line gets those files back. Commenting it out is unsafe if the line was a VOL1, since its files can then be listed under the tape before, with no warning.
- Identical dumps of a tape count once, but their sections on an unknown tape count once for each dump. If dumps of a tape differ, only the sections before the first difference can be used, until the stale dump is left out.
- A blank name shows as `(blank file identifier)` and a blank set as `(blank)`, and they're asked for that way. A blank generation or revision is 0. A date of zeros or blanks is `undated`.
- IBM's header of zeros says that a tape has no more files. It isn't a file, and is no damage by itself. The first file that follows it before a VOL1 is reported as damage, unless the tape was unknown already. A header before it is never paired with a trailer after it.

**The register**
- Serials are compared exactly, including case. Blanks around them are dropped.
- A second row for a serial is a mistake even if it says the same. A tape that's a copy of itself is a loop. Any other mistake is reported before a loop.
- The warning about serials that no dump has takes them in the register's order, each once. A dump has a serial if it has that VOL1, even with no files after it.
- A tape that wasn't dumped is never taken to hold anything. The labels of a lost or unreadable tape count in every comparison.

**The catalog and the requests**
- Names are compared exactly, including case. Blanks around them are dropped. A name or a set that's too long for a label, or isn't printable ASCII, is a mistake in the catalog, the requests or `--name`.
- Requests may only have the inventory's columns.
- A ditto mark is reported after any mistake in an earlier row, and before any in its own. One whose cell is never closed is reported in the same way. A line ends at LF or CR LF.

**Inventory**
- A file whose sections got a new date after midnight shows as two broken versions.
- A trailer counts the blocks of its own section. Its header has to say 0, as the standard does, or the same count.
- A section that's on several tapes, and doesn't count once, is found more than once, and its file is broken. A count or a kind of trailer that differs has that effect even on a faulty copy, or in a header that doesn't say 0.
- A copy is sound only if it's in every dump of its tape. A copy on an unknown tape is in no family.
- A file fits on one tape, and so needs no family, if its section 1 ends the file and no other section of the version was found.
- The usable sound copy with the lowest serial is read even if another copy is on a tape that's mounted anyway. If none is usable, the inventory shows the lowest sound one. That holds for a broken file's sections too.
- Each section of an unavailable file that has no usable sound copy gets a reason, which lists its sound copies by serial. A broken file gets no such reason, even if all that's wrong is its total.
- With a register, even one with no rows, the inventory's last line counts the unavailable files too.
- A version's status and CATALOG cell go by all the rows that match it, and one with the same total is enough. If none has it, the reason gives the first ten rows' totals, and counts the other rows.
- Rows with the same label fields and total count once, though that reason still repeats their total. Those that match a complete or unavailable version with their total are set aside. The others go in turn, those with the most label fields first, and then in the catalog's order. Each takes the first broken version, in the inventory's order, that it matches and that no row has taken. A row that gets none is missing.
- In a CSV inventory, a cell that a spreadsheet would run, or change into another number, has a `'` before it, which is dropped when the row is read back. Dates, and names such as MAR12 that look like dates, have none.

**Mounting**
- If nothing shows which version is newest, the refusal names the first ten that tie, and counts the rest.
- A request's block count doesn't choose among versions. To get an older one from the same day, give its generation, revision, set or sequence.
- A missing row of the catalog competes with the versions on the tapes, if it has every field that the request gives. So if two rows give all six fields of a complete version, with different totals, one is missing and ties with it. The version can't be recovered until that row is removed.
- A missing row that leaves out some of those fields stops only a request that would otherwise be met, so any other reason for a refusal comes first. One that can't be ordered against the version stops nothing.
- Tapes are in order of their serials, except that a tape that continues a requested file comes right after the one before it.
- A list that's cut short by `--max-tapes` can be empty, and no later tape moves up to fill it. Its columns are only as wide as its rows need.
- Each request that's put off gets its line among the refusals, in the order of the requests, and no warning that its file isn't in the catalog. A file that's asked for twice counts as two requests.
- Later refusals of a broken or unavailable version keep just their first two lines, even if those requests are worded differently. Every other refusal, such as one for a missing row, is given in full each time.
- A recovered file that the catalog doesn't list, and damage in the dumps, each get a warning, and don't change the exit code.
