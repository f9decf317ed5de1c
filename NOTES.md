# Notes

## Open questions
SPEC.md is a short brief, and came with no sample data. These are the answers that the program assumes.

1. **Which label layout do the dumps use?** The one that ANSI X3.27 and IBM standard labels share, one record to a line. It hasn't been tried on the laboratory's own dumps.
2. **What do block counts have to agree with?** A trailer counts the blocks of its own section. Its header has to say 0, as the standard does, or the same count. Copies of a file have to have the same count, and the sections have to add up to the catalog's total. A file that the catalog doesn't list has no total to disagree with, so it can be complete, and is marked as not listed.
3. **What makes a version?** The name, creation date, generation, generation version, file set and file sequence number, all together. So if a system gave a new date to the sections that it wrote after midnight, that file shows as two broken versions. A rewrite that changed none of the six can't be seen unless it left a section behind twice.
4. **Is a section that's on two tapes a copy, or left over from a rewrite on the same day?** The labels can't say. Guessing could mix versions, so a file of several sections is broken until one of the two dumps is left out.
5. **Which version does a bare name ask for?** The newest. If that one is broken or missing, the request is refused.
6. **What form do the catalog and the requests have?** CSV, with named columns.

## Rules that must always hold
1. A file is called complete only if its sections run from 1, without a gap, to an end-of-file trailer.
2. A file is called complete only if its block counts agree, with each other and with the catalog.
3. Sections of different versions are never mixed.
4. Each tape appears once in a mounting list.
5. A mounting list has every section of each file that it recovers, under the tape that holds it, and no tape that isn't needed.
6. I never get an older version, or a broken one, in place of the one that I asked for.
7. Nothing drops out unseen: every version on the tapes is in the inventory, and every request is either recovered or refused with a reason.
