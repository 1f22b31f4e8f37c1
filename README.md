# renumber

Rewrites parts lists from old workshop manuals into numbers that can be ordered today. It follows a
supplier's replacement table by each vehicle's serial number, and writes what to order with the
trail behind it. If a trail is circular or uncertain, it flags the old number and doesn't guess.

    stet build -o tmp/renumber
    tmp/renumber examples/table.csv examples/jobs.txt

With no job file, it reads standard input, and writes each job as soon as the next one starts:

    $ printf 'job Ute\nserial FJ40-41200\nWP-100\nZZ-9\n' | tmp/renumber examples/table.csv
    JOB    Ute, serial FJ40-41200
    ORDER  1 pack of BT-8  (10 a pack: 4 needed, 6 left over)  # Bolt M8
             line 3: WP-100
             1 x WP-100 -> 1 x WP-200 with 1 x HA-7 + 4 x BT-8  (table line 2, serials up to FJ40-49999: early block)
    ORDER  1 x HA-7  # Hose adapter
             line 3: WP-100
             1 x WP-100 -> 1 x WP-200 with 1 x HA-7 + 4 x BT-8  (table line 2, serials up to FJ40-49999: early block)
    ORDER  1 x WP-300  # Water pump
             line 3: WP-100
             1 x WP-100 -> 1 x WP-200 with 1 x HA-7 + 4 x BT-8  (table line 2, serials up to FJ40-49999: early block)
             1 x WP-200 -> 1 x WP-300  (table line 4)
    FLAG   line 4: ZZ-9
             ZZ-9 isn't on sale, and the table has no replacement for it

    renumber: 1 line flagged

It exits with 0 if everything can be ordered, 1 if a line is flagged, 2 for a bad table, file or
option, and 3 if output was lost. examples/orders.txt shows kits, split parts and a circle too.

## The job list

    job Station ute
    serial FJ40-41200
    WP-100      # one water pump
    8 x BT-8

The `serial` line comes straight after the `job` line. Leave it out if you don't know the serial,
and only the parts that depend on it are flagged. A serial is a number, which may have a series such
as FJ40 before it. Put a space and a `#` before a description.

## The table
It's a CSV file with these eight headings, in any order. Other columns are ignored. Each row either
replaces parts or puts one on sale.

| part | replaced_by | needs | first_serial | last_serial | pack | unsure | note |
|-|-|-|-|-|-|-|-|
| WP-100 | WP-200 | HA-7 + 4 x BT-8 | | FJ40-49999 | | | needs an adapter and bolts |
| TR-20 | TR-21 + 2 x TE-22 | | | | | | one becomes several |
| SL-40 + 2 x CP-41 | KIT-44 | | | | | | several become a kit |
| CB-5 | CB-6 | | | | | yes | always flagged |
| BT-8 | | | | | 10 | | on sale in tens |
| HA-7 | | | | | 1 | | on sale singly |

A serial range includes both ends, and an empty end is open. Only a part with a `pack` row can be
ordered. A table with a mistake in it is refused, with the line of each. NOTES.md has the finer rules.

## What's proved and what's tested
Proved, for the plan that's made from any table and job:
- No replacement is used outside its serial range, or if it's marked unsure.
- Less their leftovers, the orders are exactly what the unflagged lines ask for, minus what each
  replacement takes, plus its new parts and all of its companions.
- Every order is for a part that's on sale, in its listed pack size, with less than a pack left over.
- Every part line that could be read is either filled or flagged, and never both.

Only tested:
- Which replacements are chosen and which lines are flagged. That includes finding circles and
  disagreements, making up kits, and leaving no replaced number in an order. Made-up tables and jobs
  are compared with a plain model, or if they have kits, replayed from the table.
- Reading the table and the jobs, keeping jobs apart, and printing the orders and their trails.
- Size: a table of 250,000 rows with 50,000 jobs, and a trail of 100,000 steps. The table is held in
  memory, with one job at a time.
