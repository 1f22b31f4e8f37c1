# renumber

Old workshop manuals list part numbers that can no longer be ordered. renumber reads a list of jobs and
a supplier's table of replacements, and tells you what to order today for each vehicle, with the trail
of replacements behind it. If a trail is circular or uncertain, it flags the old number and doesn't guess.

## A first order
Build the program, and look at the first rows of the sample table:

    $ stet build -o tmp/renumber
    $ head -7 examples/table.csv
    part,replaced_by,needs,first_serial,last_serial,pack,unsure,note
    WP-100,WP-200,HA-7 + 4 x BT-8,,FJ40-49999,,,early block
    WP-100,WP-200,,FJ40-50000,,,,
    WP-200,WP-300,,,,,,
    WP-300,,,,,1,,Water pump
    HA-7,,,,,1,,Hose adapter
    BT-8,,,,,10,,Bolt M8

They say that the pump WP-100 became WP-200, which needs an adapter and four bolts on an early vehicle,
and that WP-200 became WP-300. The last three rows put parts on sale, with the bolts in packs of ten.
Now ask for the old pump on an early ute, and for a number that the table doesn't have:

    $ printf 'job Ute\nserial FJ40-41200\nWP-100\nZZ-9\n' | tmp/renumber examples/table.csv
    JOB    Ute, serial FJ40-41200
    ORDER  1 pack of BT-8  (10 a pack: 4 needed, 6 left over)  # Bolt M8
             line 3: WP-100
             1 x WP-100 -> 1 x WP-200 with 1 x HA-7 + 4 x BT-8  (table line 2, serials up to FJ40-49999: early block)
    ORDER  1 x HA-7  # Hose adapter
             line 3: WP-100
             1 x WP-100 -> 1 x WP-200 with 1 x HA-7 + 4 x BT-8  (table line 2, serials up to FJ40-49999: early block)
    ORDER  1 x WP-300  # Water pump
             line 3: WP-100
             1 x WP-100 -> 1 x WP-200 with 1 x HA-7 + 4 x BT-8  (table line 2, serials up to FJ40-49999: early block)
             1 x WP-200 -> 1 x WP-300  (table line 4)
    FLAG   line 4: ZZ-9
             ZZ-9 isn't on sale, and the table has no replacement for it

    renumber: 1 line flagged

Each job is written as soon as the next one starts. The jobs can also come from a file, as in
`tmp/renumber examples/table.csv examples/jobs.txt`. That prints examples/orders.txt, which also shows a
kit, a part that became several, and a circle.

The program exits with 0 if everything can be ordered, 1 if a line is flagged, 2 for a bad table, file or
option, and 3 if output was lost or the new shelf list can't be written.

## Writing a job list

    job Station ute
    serial FJ40-41200
    WP-100      # one water pump
    8 x BT-8

Leave a blank line before each `job` line, so that a typo in it is noticed. Put a space and a `#` before
a description.

The `serial` line comes straight after the `job` line. A serial is a number, which may have a series such
as FJ40 before it. Put a hyphen between them, in the table too. If you don't know the serial, leave the
line out, and only the parts that depend on it are flagged.

## Writing the table
The table is a CSV file with these eight headings, in any order. Other columns are ignored. Each row
either replaces parts or puts one on sale.

| part | replaced_by | needs | first_serial | last_serial | pack | unsure | note |
|-|-|-|-|-|-|-|-|
| WP-100 | WP-200 | HA-7 + 4 x BT-8 | | FJ40-49999 | | | needs an adapter and bolts |
| TR-20 | TR-21 + 2 x TE-22 | | | | | | one becomes several |
| SL-40 + 2 x CP-41 | KIT-44 | | | | | | several become a kit |
| CB-5 | CB-6 | | | | | yes | always flagged |
| BT-8 | | | | | 10 | | on sale in tens |
| HA-7 | | | | | 1 | | on sale singly |

A plus joins the parts in a cell. A serial range includes both ends, and an empty end is open. Only a
part with a `pack` row can be ordered.

## One order for all the jobs
Three options make one order for the whole list:
- `--total` works out each job alone, and writes NEED lines, in pieces, in place of its ORDER lines. A
  TOTAL block then adds them up, and rounds up to packs once. Parts from different jobs never make a kit.
- `--shelf FILE` does the same, but first uses the stock that FILE lists.
- `--new-shelf FILE` makes a total too, and then writes next week's shelf list, even if lines were flagged.

With two bolts on the shelf, and two jobs that need nine, one pack is enough:

    $ printf '2 x BT-8  # bin 4\n' > tmp/shelf.txt
    $ printf 'job Ute\n4 x BT-8\njob Truck\n5 x BT-8\n' |
        tmp/renumber examples/table.csv --shelf tmp/shelf.txt --new-shelf tmp/next.txt
    JOB    Ute, serial unknown
    NEED   4 x BT-8  # Bolt M8
             line 2: 4 x BT-8

    JOB    Truck, serial unknown
    NEED   5 x BT-8  # Bolt M8
             line 4: 5 x BT-8

    TOTAL  2 jobs
    SHELF  2 x BT-8  (0 left)  # Bolt M8
    ORDER  1 pack of BT-8  (10 a pack: 7 needed, 3 left over)  # Bolt M8

    $ cat tmp/next.txt
    3 x BT-8  # bin 4

`left` is what stays on the shelf before the order arrives. Flagged lines are left out of the total, and
its heading says how many.

A shelf list counts pieces, and is written like a job's part lines. A count may be 0, lines for the same
number add up, and the table needn't know the number. Stock is never flagged, split, made into a kit or
taken out of one.

The new list has all that you didn't use and the packs' leftovers, by part number, with each number's
first description. It's written whole or not at all. If its file already exists, the run is refused
before any output.

### Stock with an old number
If the table simply changes BT-7 to BT-9, one piece for one with no companions, and BT-9 is on sale, then
the shelf's BT-7 counts as BT-9, on the new shelf list too. The total tells you so with a line such as
`LABEL  6 x BT-7 as BT-9`. Since any job may be given the stock, it never follows a change that's marked
unsure, or whose rows all have serial ranges.

## Slips that it catches
**A mistyped job line** would give one vehicle's serial to the next one's parts. So in a job whose serial
would otherwise be used, a part line is *suspect* when all of these hold:
- It's the first line after a blank line, not counting lines that are only a comment.
- It can't be read, or its number is nowhere in the table's `part` column, alone or in a kit.
- Its job has other part lines, readable or not, both above and below it.

Its flag says that it may be a mistyped job line, and the whole job's serial is then unknown.

**A table with a mistake** is refused, with the line of each. That includes a lone mark between two
parts, as in `C / D`, a serial that has lost its hyphen, such as HZJ10549999 beside HZJ105-100, and stray
quotes that seem to join rows. A properly quoted note of several lines may be taken for those, if it has
many commas.

**A shelf list** is refused, with the line of each mistake, if it has an unreadable line, a count past
2^63 - 1, or a `job` or `serial` line. A second `--shelf` or `--new-shelf` is refused before anything is
written, even if it names the same file.

NOTES.md has the exact rules for these slips, and for kits, flags, serials and old stock.

## Limits
- A mistyped job line that has no `serial` line after it goes unnoticed as such if there's no blank line
  before it, if it's commented out, or if the job above it has no part lines.
- A row with a misspelled series, such as JF40, or a first_serial of `from 100`, may be taken to be for
  another model.
- Where the table gives a series no separator, it ends at its last letter. So FJ4041200 and FJ40041200
  differ, and FJ4510000 counts as inside a range from FJ4050000.
- A range's end that's only a series, such as HZJ105 beside HZJ105-100, is read as number 105 of the
  series HZJ. So an HZJ can get that row's part.
- A misplaced separator is believed, in a job or the table: `HZJ 10512345` is an HZJ.
- `C/D`, `C D` and `2xC` are each read as one number. So are `6 BT-8` and `BT-8 bolts`, so such stock
  isn't counted as BT-8.
- Joining files can lose a line if the first has no last line end.
- Stray quotes can still hide a row that's short of commas, or rows after a quote that opens in the
  headings and closes in another column.
- A run that's killed as it saves the new shelf list may leave a hidden, unfinished file beside it.
- On a disk that has neither hard links nor a rename that refuses a taken name, as with some shared
  folders, a file that another program makes just as the new shelf list is saved could be replaced.
- If the job list can't be read to its end, or a part's total passes 2^63 - 1, there's no TOTAL block,
  and the program exits with 2.
- Kits that are deeply tangled are slow. If some twenty share a part, and each gives the parts of all
  the larger ones, a job takes minutes or more.
- The table and the shelf are held in memory, along with one job at a time and a total for each part.

## What's proved and what's tested
A proof holds for every input, while a test tries only some. The proofs cover three calculations: a job's
orders and flags, the labels, and the total. Reading the files, passing on each shelf line and each job
just once, and writing the results are only tested. So a misread serial or a missed `job` line can still
get you a wrong part, as Limits says. The proofs don't say that a run finishes.

### Proved
Below, a row "might be for" a vehicle unless the job's serial rules it out. A serial rules out no row if
it counts as unknown, or if its job has a suspect line. Nor does it rule out a row whose series could be
its own, written another way. Spotting such a series is only tested.

These hold for any table and job:
- Every replacement is one of the table's rows, with its range and its companions intact. None is
  used outside its serial range, or if it's marked unsure.
- A job with a suspect line gets no replacement that has a serial range. Noticing the blank line
  before it is only tested.
- A serial with no separator, such as HJ4712345, counts as unknown if the table has a longer series
  that it begins with, such as HJ47. If the table spells that series HJ 47 or HJ-47, this is only tested.
- Less their leftovers, the orders are exactly what the unflagged lines ask for, minus what each
  replacement takes, plus its new parts and all of its companions.
- Every order is for a part that's on sale, in its listed pack size, with less than a pack left over.
  It states the true need, and no part has two orders.
- If a row might be for the vehicle, you're never told to order the number that it replaces. If it's a
  kit, the orders, less their leftovers, never hold a full set of its old parts.
- A replacement is used only if every row for the same old parts that might be for the vehicle surely
  is, isn't marked unsure, and gives the same parts and companions.
- The replacements behind the orders never go round in a circle, even by way of kits or companions.
- Every part line that could be read is either filled or flagged, and never both.
- A line is filled if its number is on sale and no row that might be for the vehicle replaces it,
  alone or in a kit, unless the job's quantities of it add up to more than 2^63 - 1.

These hold for any table, jobs and shelf:
- Relabelling loses no piece and adds none, and no stock changes its number without a label that has its
  whole count. A label's new number is on sale, and is reached only by simple changes that are sure and
  hold for every serial. It has no further change of that kind.
- Adding a job raises each part's total by just what its unflagged lines need. For every part, the
  relabelled shelf plus what's ordered equals its total plus the new shelf.
- As much as possible is taken from the shelf, never more than it has, and `left` is the rest.
- With one pack fewer of any part, the jobs would be short. Each order is in its listed pack size, and
  states the true need and leftovers.
- A total is refused as too large if some part's passes 2^63 - 1, and not otherwise.

Two things are proved outside those calculations:
- The program changes no file except by saving a new one, after the total has been written. That save
  refuses a name that's taken, though Limits has an exception for some disks.
- Once a part line has been read as a number and a quantity, it stays in its job. The next job starts
  with no serial and no lines. That no line is skipped, that an unreadable one is flagged, and that a
  `job` line is recognized are only tested.

One more rule is checked on every run: if a job's trails are in doubt, some line is flagged, or else the
program stops.

### Only tested
**Flags and kits.** Beyond what's proved above, only tests show that an old number is flagged for good
cause, that the printed reasons and trails are right, and that the right kits are made up or flagged as
competing. They use made-up tables and jobs, but only examples check that a kit is really short of parts.

**Slips.** Tests show that the slips above are caught, that invisible marks change no answer, and that a
page break ends a line. They also show that a serial with no separator, or with another word beside its
series, changes an order only by flagging it or getting the table refused. For a job's serial, that needs
the table to have its true series. For a table's, the job mustn't be in the series that it's misread as.

**Several jobs.** Tests show that each job gets what it would get alone, that it's written when the next
one starts, and that the three options change none of its needs, trails or flags.

**The shelf.** Which stock is relabelled, and three weeks of totals and shelf lists, are compared with a
simple model. In tables without kits, tests show that a job gets the same order for a relabelled number
as for its new one, unless it's flagged. They also show that the new shelf list reads back as it was meant,
and is whole or missing after a kill, a power cut or a failing disk.

**Size.** Scripts run a table of 250,000 rows with 50,000 jobs, a shelf list of 100,000 lines, and a trail
of 100,000 steps. No test measures memory. By hand, a total took 14 MB for 30,000 jobs and for 3,000,000.
