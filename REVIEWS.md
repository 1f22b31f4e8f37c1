# Reviews

## 2027-01-08, second review, of 6e9b132
**Two bugs found.** The first orders a wrong part with exit code 0, and the second is small.

### Bugs
1. **A hyphen left out of the table's range gives one model another's part.** The last row here is meant
   for an HZJ105, up to number 49999:

       part,replaced_by,needs,first_serial,last_serial,pack,unsure,note
       FP-1,FP-2,,HZJ-100,,,,
       OF-1,OF-2,,HZJ105-100,,,,
       W-2,,,,,1,,
       W-1,W-2,,,HZJ10549999,,,

   The job is `job Ute`, `serial HZJ-500` and `W-1`.
   - **Right answer:** W-1 is flagged, as it is if the row says HZJ105-49999, or the table is refused.
     Rule 1 in NOTES.md rules out a replacement that's meant for other serials. README.md says that a
     serial with no separator "changes no order except by flagging it", and its limit is only for when
     "neither the table nor the job has separators". This job has one, and so do the table's rows for both
     series. As a job's serial, the same HZJ10549999 is rightly noticed: "its series may be HZJ or HZJ105".
   - **What it did:** `ORDER  1 x W-2`, with no flag and exit code 0. The trail gives the range as
     "serials up to HZJ-10549999", with a hyphen that the table doesn't have.
2. **Some zero-width marks aren't ignored, so a job line that looks right is missed.** The table has
   `W -> EARLY` up to FJ40-49999 and `W -> LATE` from FJ40-50000, with both and B on sale. The job list is:

       printf 'job Ute\nserial FJ40-100\nB\n\342\200\252job Truck\nW\n'

   That's U+202A before `job Truck`, an invisible left-to-right mark that comes with some pasted text.
   - **Right answer:** two jobs, with the truck's W flagged for want of a serial, as with U+200E in the
     same place. NOTES.md says that in a job list "byte-order and zero-width marks are ignored".
   - **What it did:** one job, with EARLY ordered by the ute's serial. It does flag the job line, as a bad
     part number, and exits with 1. U+2066, U+061C, U+180E and a soft hyphen do the same. With U+202A and
     U+202C around it, a good part number is flagged in a job, and gets a shelf list refused.

### What I tried
All of it was on the built program.
- 20,000 made-up tables with eight jobs each. No order or flag changed when I doubled the table, split
  a line into single pieces, renamed the parts, reversed a cell's parts, or took out other serials' rows.
  Shuffling the rows changed the answer for 31 tables. The four smallest, which I read, had kits that wait
  for one another, as NOTES.md allows.
- Serials written in different ways in the table and the job. Repeated, blank and extra headings, and
  cells with line breaks, slashes or stray spaces. Invisible marks, tabs and joined files.
- Input from slow pipes, output appended to the job list, a closed standard input, and file names that
  are empty, long, not UTF-8, like options or reached through a linked folder.
- 5,000 series or 5,000 ranges of one part with 20,000 jobs, 2,000 lines that flag one another in turn,
  300,000 flags, and a line of 20 MB. Each took under 3 s. With no serial, a job took 0.3 s on those ranges.

### For the owner to decide
These are besides the first review's, and each gave exit code 0.

1. **A slip in the `part` column hides its row.** With C and D on sale, a row for `C / D`, or for C and D
   on two lines of one cell, is taken to be for one other number, so the replaced C and D are ordered.
   The kit `2xC + D` is missed in the same way. Should such cells be refused?
2. **Files joined by `cat` lose a line if the first has no last line end** and ends in a description.
   `B # boltjob Truck` gives a truck with no serial line the ute's parts, and in a shelf list
   `4 x B # bin 16 x LATE` loses the six. Should the program take several files?
3. **A separator in the wrong place turns off the check for a longer series.** With bug 1's table and FP-2
   on sale, `serial HZJ 10512345` gets the HZJ's FP-2, though HZJ10512345 is flagged. Should it be flagged too?
4. **A kit can be missed,** as NOTES.md says. With `B -> Y`, `A -> X`, `A + Y -> K` and `B + 2 x X -> K2`,
   a job for A and B gets X and Y. With the first two rows swapped, it gets K. Should that be flagged?

## 2027-01-08, of b639d23
**No bug found.** The cases under "For the owner" can hurt, but each follows README.md or NOTES.md.

### What I tried
All of it was on the built program.
- 32,000 made-up tables with kits, companions, ranges, unsure rows and circles, each with six jobs and a
  shelf. Labels, totals and new shelf lists matched a model written for this review. The printed trails
  added up to the needs and kept to their ranges. Shuffling a job's lines, or taking out its flagged
  ones, changed no need.
- Tables with repeated rows or headings, stray quotes, odd line ends, or cut short. Job and shelf lists
  with odd counts, byte-order marks, UTF-16 and Latin-1. Quantities and packs of 2^63 - 1.
- `--new-shelf` on a link, a folder, the old shelf, and a name taken during the run. A full or closed
  output, signals, a shelf replaced during the run, and the program's output as its input.
- 300,000 labels, 20,000 kits that share a bolt, and a job with 2,000 of those kits. Each took under 2 s.

### For the owner to decide
I saw each of these, and the worst come first. `A -> B` stands for a row of the table.

1. **Serials with no hyphen can get the wrong part, with exit code 0.** With `W -> EARLY` up to
   FJ4049999 and `W -> LATE` from FJ4050000, serial FJ4041200 gets EARLY. The same vehicle written with
   its leading zero, FJ40041200, gets LATE. Limits gives only the other form of this, where an FJ45
   such as FJ4510000 gets LATE. Should the heading warn when a serial has no hyphen?
2. **A lost job line gives one vehicle another's part.** With those ranges written with hyphens, the
   lines `job Ute`, `serial FJ40-100`, `B`, a blank, `# job Truck` and `W` order EARLY for the truck,
   with exit code 0. So does a page break (a form feed) between `B # bolt` and `job Truck`, since it
   doesn't end a line; Limits doesn't name that one. With `jbo Truck` and no blank before it, or no part
   line above it, the typo is flagged but EARLY is still ordered. Should a serial be used after any of these?
3. **A slip in the table's range gets a replaced part ordered, with exit code 0.** With B on sale,
   `B -> LATE` with a first_serial of `from 100` or `JF40-100`, and other rows for FJ40, serial FJ40-500
   is told to order B. Should the table have to list its series?
4. **Stray quotes can hide a row, despite rule 8 in NOTES.md.** With the lines `A,,,,,1,,"` and
   `A,B,,"`, the second, which is short of commas, becomes A's note. A is ordered, with exit code 0.
   Should a note of several lines be refused?
5. **Less stock is relabelled than the ticket asks** (the open question in NOTES.md). With six BT-7 on
   the shelf, `BT-7 -> BT-9` up to 99 and again from 100, a job for four BT-7 at serial 500 orders a
   pack of BT-9. Nothing mentions the six. It's the same with one range, and an unsure row isn't followed
   either. Should such stock be relabelled, at least where the ranges meet, or else be pointed out?
6. **Shelf stock can go uncounted without a word.** `6 BT-8`, `6xBT-8` and `6 x BT-8 bolts` are taken
   as other part numbers, so a job that needs BT-8 orders a pack. The first goes on the new shelf list as
   `1 x 6 BT-8`. And `--shelf a --shelf b` leaves all of a's stock out of the order and the new list.
   Should numbers that the table doesn't know be listed, and a second `--shelf` be refused?
7. **The order of the table's rows can pick a kit.** With `A -> X`, `B -> Y`, `A + Y -> K1` and
   `B + X -> K2`, a job for A and B gets K1, with no flag and no mention of K2. Should it be flagged?
8. **Tangled kits are slow,** as README.md says. Where each gives the parts of all the larger ones, 16
   took 9 s and 18 over a minute. I wouldn't expect a supplier to have such a table.
