# Notes

## Open questions
None.

## Rules that must always hold
1. A file is called complete only if its sections run from 1, without a gap, to an end-of-file trailer.
2. A file is called complete only if its block counts agree, with each other and with the catalog.
3. Sections of different versions are never mixed.
4. Each tape appears once in a mounting list.
5. A mounting list has every section of each file that it recovers, under the tape that holds it, and no tape that isn't needed. README.md says how lines that were lost from a dump can break this.
6. I never get an older version, or a broken one, in place of the one that I asked for. Damage in the dumps can hide a newer version, and gets a warning.
7. Nothing drops out unseen: every version on the tapes is in the inventory, and every request is either recovered, or refused or put off with a reason.
8. I never get a version when the inventory shows a newer one, on the tapes or missing, that could be the file I asked for.
9. No broken version stands for more than one row of the catalog, and every other row either has a complete or unavailable version with its total or is shown as missing.
10. A mounting list never names a lost or unreadable tape.
11. Marking a tape lost or unreadable never gets me a different version, or one that was refused before. I get the same version or a refusal. With a limit, marking can change whether that version is put off.
12. A mounting list never has more tapes than the limit.
13. The limit never gets me a different version or copy, or a file that's refused without it.
14. After a joined VOL1 or a header of zeros, no file is put on a known tape until the next VOL1. README.md says which joins go unseen.
15. A lone ditto mark never hides a row.
16. Asking for a file again changes neither the tapes to mount nor their rows.

## Other rules
**Dumps**
- Labels have the layout that ANSI X3.27 and IBM standard labels share, one record to a line.
- Hidden files and folders inside a folder of dumps are passed over. A dump that can't be opened stops the command.
- A line that can't be read, or is wider than 80 columns, is reported as damage, and reading goes on. So is a file with no labels.
- A file's name and set, where a VOL1 isn't taken to be joined, are columns 5-27 of any line that starts with HDR1, EOF1 or EOV1, even if the rest of it can't be read. What counts is the column of the V.
- Columns 77-80 count millions of blocks if they hold a number, which has to end in column 80. Any other text there is ignored.
- A header and a trailer that differ in version or section number count as two sections, each lacking a label.
- A section's tape is unknown, as is that of all up to the next VOL1, if it can't follow the section before it: it isn't a section 1, its sequence number isn't higher, or the one before was continued, even by a trailer that doesn't match its header. After any damage, it also has to be the very next file in the same set. After noise or a line that's too wide, the one before has to have ended too. Damage before a tape's first section makes the tape unknown, unless all that's wrong is that section's header. Mend or comment out the line to get those files back.
- Otherwise a file stays on the tape before: if its sequence number is higher and there's no sign of damage, even if it's from another set, and after a lost label, if it's the next in the same set.
- Identical dumps of a tape count once. If they differ, only the sections before the first difference can be used, until the stale dump is left out.
- A blank name shows as `(blank file identifier)` and a blank set as `(blank)`, and they're asked for that way. A blank generation or revision is 0. A date of zeros or blanks is `undated`.
- IBM's header of zeros marks an unused tape. It isn't a file, and is no damage by itself. Files that follow it before a VOL1 are on an unknown tape, which is reported at the first of them, unless the tape was unknown already. A header before it is never paired with a trailer after it.

**The register**
- Serials are compared exactly, including case. Blanks around them are dropped. One that's longer than 6 characters, or isn't printable ASCII, is a mistake.
- A second row for a serial is a mistake even if it says the same. A tape that's a copy of itself is a loop. Any other mistake is reported before a loop.
- The warning about serials that no dump has takes them in the register's order, each once. A dump has a serial if it has that VOL1, even with no files after it.
- A tape that wasn't dumped links a family, but is never taken to hold anything. The labels of a lost or unreadable tape count in every comparison.

**Inventory**
- A version is the name, creation date, generation, revision, set and sequence, all together. So a file whose sections got a new date after midnight shows as two broken versions. A rewrite that changed none of the six can't be seen unless it left a section behind twice.
- A trailer counts the blocks of its own section. Its header has to say 0, as the standard does, or the same count. The sections have to add up to the catalog's total. A file that the catalog doesn't list can be complete, and is marked as not listed.
- A section that's on two tapes may be a copy, or left over from a rewrite on the same day. It counts once only if all its tapes are in one family, one copy is sound, and no count or kind of trailer differs, even on a faulty copy, or in a header that doesn't say 0. Otherwise it's found more than once, and the file is broken.
- A copy is sound if it has a header and a trailer whose counts agree, on a known tape, in every dump of that tape. A copy on an unknown tape is in no family.
- A file of one section needs no family. That's a section 1 that ends the file, when no other section of the version was found.
- A section that counts once is read from the usable sound copy with the lowest serial, even if another copy is on a tape that's mounted anyway. If none is usable, the inventory shows the lowest sound one. That holds for a broken file's sections too.
- A file is unavailable if it would be complete, but a section has no usable sound copy. Each such section gets a reason that lists its sound copies by serial. A broken file gets no such reason, even if all that's wrong is its total.
- With a register, even one with no rows, the inventory's last line counts the unavailable files too.
- Names are compared exactly, including case. Blanks around them are dropped. A name or a set that's too long for a label, or isn't printable ASCII, is a mistake in the catalog, the requests or `--name`.
- If several rows of the catalog match a version, one with the same total is enough. If none has it, the first ten totals are shown, and the other rows are counted.
- Rows with the same label fields and total count once. Those that match a complete or unavailable version with their total are set aside. The others go in turn, those with the most label fields first, and then in the catalog's order. Each takes the first broken version, in the inventory's order, that it matches and that no row has taken. A row that gets none is missing. A version's status and CATALOG cell go by all the rows that match it.
- The catalog and the requests are CSV, with named columns. The catalog's other columns are ignored. Requests may only have the inventory's columns.
- A ditto mark is reported after any mistake in an earlier row, and before any in its own. One whose cell is never closed is reported in the same way. A line ends at LF or CR LF.
- In a CSV inventory, a cell that a spreadsheet would run, or change into another number, has a `'` before it, which is dropped when the row is read back. Dates, and names such as MAR12 that look like dates, have none.

**Mounting**
- A bare name asks for the newest version. If that one is unavailable, broken or missing, the request is refused.
- The newest version has the latest date, then the highest generation, then the highest revision. An undated version can't be ordered against a dated one, nor generation 0 against another from the same day.
- If nothing shows which version is newest, the refusal names the first ten that tie, and counts the rest.
- A request's block count doesn't choose among versions. To get an older one from the same day, give its generation, revision, set or sequence.
- A missing row of the catalog competes with the versions on the tapes, if it has every field that the request gives.
- A missing row that leaves out some of those fields stops a request that would otherwise be met, if it agrees in the rest and is newer than the version. The refusal names the newest such row. One that can't be ordered against the version stops nothing, and any other reason for a refusal comes first.
- If two rows give all six fields of a complete version, with different totals, one is missing and ties with it. The version can't be recovered until that row is removed.
- Tapes are in order of their serials, except that a tape that continues a requested file comes right after the one before it.
- `--max-tapes` cuts the list after the versions, the copies and the order of the tapes have been worked out. The tapes that stay keep their numbers, and the columns are only as wide as their rows need.
- A request is put off if any section of its file is beyond the limit. None of that file's rows are shown, nor is a tape that was there only for it. So a list can be shorter than the limit, or empty, and no later tape moves up to fill it. A file with more tapes than the limit holds up those after it.
- Each request that's put off gets a line, among the refusals in the order of the requests, and no warning that its file isn't in the catalog. One that's refused keeps its reason, and isn't put off. A file that's asked for twice counts as two requests.
- A broken or unavailable version's reasons come with its first refusal only, even if later requests are worded differently. Those keep just their first two lines. Every other refusal, such as one for a missing row, is given in full each time.
- A recovered file that the catalog doesn't list, and damage in the dumps, each get a warning, and don't change the exit code.
