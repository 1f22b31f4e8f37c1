# Reviews

## 2027-01-08, of b639d23
**No bug found.** The cases under "For the owner" can hurt, but each follows README.md or NOTES.md.

### What I tried
All of it was on the built program.
- 32,000 made-up tables with kits, companions, ranges, unsure rows and circles, each with six jobs and a
  shelf. Labels, totals and new shelf lists matched a model written for this review. The printed trails
  added up to the needs and kept to their ranges. Shuffling a job's lines, or taking out its flagged
  ones, changed no need.
- Tables with repeated rows or headings, stray quotes, odd line ends, or cut short. Job and shelf lists
  with odd counts, byte-order marks, UTF-16 and Latin-1. Quantities and packs of 2^63 - 1.
- `--new-shelf` on a link, a folder, the old shelf, and a name taken during the run. A full or closed
  output, signals, a shelf replaced during the run, and the program's output as its input.
- 300,000 labels, 20,000 kits that share a bolt, and a job with 2,000 of those kits. Each took under 2 s.

### For the owner to decide
I saw each of these, and the worst come first. `A -> B` stands for a row of the table.

1. **Serials with no hyphen can get the wrong part, with exit code 0.** With `W -> EARLY` up to
   FJ4049999 and `W -> LATE` from FJ4050000, serial FJ4041200 gets EARLY. The same vehicle written with
   its leading zero, FJ40041200, gets LATE. Limits gives only the other form of this, where an FJ45
   such as FJ4510000 gets LATE. Should the heading warn when a serial has no hyphen?
2. **A lost job line gives one vehicle another's part.** With those ranges written with hyphens, the
   lines `job Ute`, `serial FJ40-100`, `B`, a blank, `# job Truck` and `W` order EARLY for the truck,
   with exit code 0. So does a page break (a form feed) between `B # bolt` and `job Truck`, since it
   doesn't end a line; Limits doesn't name that one. With `jbo Truck` and no blank before it, or no part
   line above it, the typo is flagged but EARLY is still ordered. Should a serial be used after any of these?
3. **A slip in the table's range gets a replaced part ordered, with exit code 0.** With B on sale,
   `B -> LATE` with a first_serial of `from 100` or `JF40-100`, and other rows for FJ40, serial FJ40-500
   is told to order B. Should the table have to list its series?
4. **Stray quotes can hide a row, despite rule 8 in NOTES.md.** With the lines `A,,,,,1,,"` and
   `A,B,,"`, the second, which is short of commas, becomes A's note. A is ordered, with exit code 0.
   Should a note of several lines be refused?
5. **Less stock is relabelled than the ticket asks** (the open question in NOTES.md). With six BT-7 on
   the shelf, `BT-7 -> BT-9` up to 99 and again from 100, a job for four BT-7 at serial 500 orders a
   pack of BT-9. Nothing mentions the six. It's the same with one range, and an unsure row isn't followed
   either. Should such stock be relabelled, at least where the ranges meet, or else be pointed out?
6. **Shelf stock can go uncounted without a word.** `6 BT-8`, `6xBT-8` and `6 x BT-8 bolts` are taken
   as other part numbers, so a job that needs BT-8 orders a pack. The first goes on the new shelf list as
   `1 x 6 BT-8`. And `--shelf a --shelf b` leaves all of a's stock out of the order and the new list.
   Should numbers that the table doesn't know be listed, and a second `--shelf` be refused?
7. **The order of the table's rows can pick a kit.** With `A -> X`, `B -> Y`, `A + Y -> K1` and
   `B + X -> K2`, a job for A and B gets K1, with no flag and no mention of K2. Should it be flagged?
8. **Tangled kits are slow,** as README.md says. Where each gives the parts of all the larger ones, 16
   took 9 s and 18 over a minute. I wouldn't expect a supplier to have such a table.
