# Notes

## Rules that must always hold
1. I'm never given a replacement that's meant for other serial numbers. So a job whose serial is in
   doubt, as it is with a suspect line, gets none that depends on a serial.
2. A replacement never comes without the adapters and other companions that it needs.
3. What I order covers what's needed: nothing is lost, nothing is added, no pack is one that I could do
   without, and I'm told what will be left over. With a total, I never take more than the shelf has, and
   for every part the relabelled shelf plus what I order equals what the unflagged lines need plus the
   new shelf.
4. Every number that I'm told to order is on sale today, and hasn't been replaced for my vehicle.
5. If a trail is circular or uncertain, my old number is flagged, and nothing is ordered for it.
6. Neither another job nor `--total`, `--shelf` or `--new-shelf` ever changes what a job needs or what's
   flagged. Without a total, no job changes another's order.
7. Only one job is held at a time, and memory doesn't grow with the number of jobs.
8. Relabelling loses no piece and adds none, and no stock changes its number without a LABEL line.
9. Every shelf list that I name is counted, or the run is refused.
10. No file is ever overwritten.
11. Whatever its notes hold, a table is either refused or has every row that I wrote, except as
    README.md says of stray quotes under Limits.
12. If my table writes a series both with a separator after it and without, it's refused, whatever
    the order of its rows. "Mistakes in the table" says just which rows, and README.md gives the limits.
13. In a job or shelf list, the invisible marks that are listed below never change an answer, and a
    page break never hides a line.

## Other rules

### Replacements
- A replacement that covers the vehicle is followed even if the old part is still on sale. If none
  covers it, an old part that's on sale is ordered as it is.
- Companions from every step of a trail are ordered, and are themselves replaced if they're old. One
  that the job also lists counts twice, and the trail shows both.
- If two rows for a part both cover a vehicle and disagree, neither wins, and the part is flagged. If
  they say the same thing and both surely cover it, they count as one.

### Kits
- A job's lines are pooled before kits and packs are made up.
- A kit isn't ordered for a job that needs only some of it. A part that comes no other way is flagged,
  and the flag names the kit. To have the kit ordered anyway, give that part a row of its own.
- Whole kits come before single replacements, and a kit of more pieces comes before one of fewer.
  Kits of the same size that want the same part are flagged if there isn't enough for them all.
- A row waits for the rows that give it a part, and for larger kits that want one of its parts. Among
  rows that would wait for one another, the largest that has its parts goes first.
- Kits that would wait for one another aren't flagged. With `A -> X`, `B -> Y`, `A + Y -> K1` and
  `B + X -> K2`, a job for A and B gets one kit, and the order of the table's rows decides which. Among
  such rows a kit can also be missed. That order also decides, of three kits that compete in a chain,
  which two are flagged as rivals.

### Flags
- A line is flagged whole, and so is every other line that leads to the same doubt. A flagged line
  gives nothing to a kit, so the kit's other parts are replaced singly or flagged in turn.
- Lines that come to a doubt with no kit on the way are set aside first, so they never put a kit in
  doubt. Lines whose doubts hang on kits are then flagged together, even if leaving one out would clear
  another. Rarely, then, a part is flagged for a short kit that the printed order could complete. And
  with `A + RING -> KIT` and no RING on sale, one RING too many flags A and every RING line.
- A row that's unsure, or is on a circle, only flags a job that would use that row.
- A circle flags a job even if it has too few pieces to go round. With `K -> A` and `A + 2 x B -> K`,
  K is replaced in a job with no B, but flagged beside one B.
- A part line that can't be read is flagged, and the rest of its job goes ahead.
- A quantity that comes to more than 2^63 - 1 in one job is flagged.

### Serials
- A serial is treated as unknown if no range in the table has its series. Only the parts that depend on
  it are flagged.
- A part is flagged if it depends on a range that can't be compared with the job's serial. That's so if
  just one of them has a series, if one series is the other with more words, as FJ40 and FJ40-4O are, or
  if it's the other with a number added to its last letter, as FJ and FJ40 are.
- A `serial` line anywhere but first in its job is flagged, and that job's serial is then unknown,
  since a `job` line may have been lost.
- A serial isn't read if it may have a space between its thousands, as FJ40-41 200 may, or if it ends in
  a letter, as 24100001A does. A VIN isn't decoded: the digits after its last letter are its number.
- Leading zeros don't matter in a serial's number.

### Part numbers
- Part numbers are ASCII, with no plus, comma or semicolon. Case and repeated spaces don't matter in
  them, but hyphens and leading zeros do.
- No word of a part number begins with #, and a table that has such a number is refused.

### Lines of job and shelf lists
- A job or shelf list's lines may end with LF, CR LF, a CR alone, a word processor's soft line break or
  a form feed. So a form feed straight after a line end makes a blank line, which has its own number.
- In a job or shelf list, any kind of space is a space, and these invisible marks are ignored: U+034F,
  U+061C, U+180B to U+180F, U+200B to U+200F, U+202A to U+202E, U+2060 to U+206F, U+FE00 to U+FE0F,
  U+FEFF, and U+E0000 to U+E0FFF. A soft hyphen may stand for a real one, so a number or a serial that
  has one can't be read.
- Lines before the first `job` line are a job with no name.

### Mistakes in the table
- A table that spells a series in two ways, such as FJ40 and FJ-40, is refused.
- A part has one pack size, and a table that gives it two is refused.
- A `part` or `replaced_by` cell that only looks empty, as with a no-break space, gets its row refused,
  unless the whole row is blank.
- A part number in `part`, `replaced_by` or `needs` can't have a word with no letter or digit, as `C / D`
  does. A line break in those cells has to be beside a plus or at either end, not counting spaces. A
  form feed counts as a line break.
- If any range has a separator (a hyphen, a space or a slash) after a series, no serial in the table can
  run digits straight on from that series. Case, and separators within the series, don't matter. So either
  HZJ-100 or HZJ105-100 refuses the row with HZJ10549999, but A-100 doesn't refuse AB49999.
- A quoted note may have several lines, but two stray quotes can join rows. So a row is refused if two or
  more of its lines each have as many commas as a row needs, which is seven for eight columns. Every
  comma counts, even in a properly quoted note.
- The check for stray quotes covers the headings too, and takes a CR alone for the end of a line. It
  also refuses a cell whose last line has a comma for each cell before it, if an earlier line has one
  for each cell after it. So a properly quoted note of several lines in a middle column may be refused.

### Output and totals
- Orders are listed by part number, and then flags by line. An order's trail shows the whole job's
  quantities at each step, and a flag's shows the table's rows as they're written.
- The TOTAL heading counts every job that's written, even one with no parts, and every FLAG line. Its
  numbers have no commas.
- If a part's total is too large, every job is still written, but no new shelf list is. That's so even
  if the shelf would have brought the order below the limit.

### Stock with an old number
- A number has *simply changed* if some row replaces a single piece of it, and all such rows give just
  one piece of the same other number, with no companions. Kits don't count either way.
- Stock follows simple changes as far as they go, provided that they end at a number that's on sale.
  Any other stock keeps its own number.
- For stock, ranges that meet, such as up to 99 and from 100, don't add up to every vehicle.
- Where simple changes end at a number on sale, but stock can't follow them all, it counts under the
  number before the first that it can't follow. If that one isn't on sale, it keeps its own.
- Stock whose simple changes go round in a circle, or lead into one, keeps its own number.
- Stock is relabelled even if its old number is still on sale, or a job's line for it is flagged.
- Stock gets its LABEL line whether or not a job needs it, unless its count is 0. LABEL lines are in
  order of old number, and don't change the exit code.

### Shelf lists
- Where a number's lines on the shelf list add up to more than 2^63 - 1, each line that doesn't fit is
  reported, under the number that it counts as.
- A number's description comes from the first of its shelf lines that has one, even a line for 0. A
  bare # isn't a description. Its spaces and marks are read as a job list's are, and a byte that isn't
  UTF-8 becomes U+FFFD.
- The new shelf list has none of the old one's blank lines or whole-line comments. If nothing is left,
  it's an empty file.
- Anything that has the new shelf list's name refuses the run, even a folder or a broken link. A file
  that appears there during the run is left alone, and the exit code is 3.
