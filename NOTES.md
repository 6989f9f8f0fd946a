# Notes

## Rules that must always hold
1. No inspection is given a gauge that's away or overdue, and no gauge is packed while it's away. A gauge that the plan sends is away until its lab's turnaround is over, and one that's still at the lab on the plan's first day is away until its `back` date. If that isn't a shipping day, it's away until the next one.
2. A gauge that's given to an inspection covers its whole range, at its accuracy or better.
3. No gauge is in two places at once: it serves one inspection a day.
4. Every gauge has exactly one status on each day.
5. Every inspection has one gauge or one rental on each of its days, and nothing on any other day.
6. We never rent on a day when the gauges in the shop could do the work.
7. Every gauge that falls due during the plan is on a packing list in time, unless it's at the lab until after the plan ends.
8. A gauge leaves only on a shipping day, no earlier than `--max-early` allows, and for a lab that's approved for it.
9. A gauge whose `ship_on` is within the plan is on that day's packing list, and no gauge that has a `ship_on` makes its first trip on any other day.
10. No gauge is packed twice for one trip, and no shipment is listed twice.
11. A packing list's Due and Next due are the dates that the gauge's status follows, and Next due is never before the day that the gauge is back.
12. A schedule is chosen by the rental days that it really has, and the charges of the labs that it really uses, which are the ones that the plan prints.
13. Changing only the lab of one trip, or of one whole shipment, never gives a better plan that keeps the rules.
14. No plan's last day is more than 3,660 days after its first.
15. No plan is printed from files in which two kinds, or two units of one kind, differ only in case.
16. Quotes never silently join two complete rows of a file into one.

## Other rules
Planning:
- The same files, options and first day always give the same plan.
- A gauge whose `back` is on or before the plan's first day is in the shop from that first day, even if it isn't a shipping day.
- A shipment holds any number of gauges.
- Only this plan's trips have to be back by their Next due. A gauge's last trip may leave a later plan with no way to do the same.
- An inspection gives up a usual gauge that it could use only if that saves a rental, or another inspection names the same gauge. It may change gauges between days.
- A usual gauge that doesn't suit its inspection isn't an error. The inspection gets a stand-in or a rental.
- Inspections that ended before the plan's first day are left out, and the summary counts their rows. Those rows are still checked like any others, including their `gauge` and the capitals of their kinds and units.

Reading and printing:
- Case doesn't matter in gauge ids and column names.
- Kinds that differ only as ß does from ss, or a ligature from its letters, are one kind, which is printed as it was first typed. Units that differ in that way are two units, and aren't refused.
- In ids, kinds and units, invisible characters and spare spaces don't matter, and nor does which µ or Ω was typed. Other letters from different alphabets differ, even if they look alike.
- The no-break spaces are U+00A0, the narrow U+202F and the figure space U+2007. A `gauge` or `labs` cell with only invisible characters is blank too.
- A column's name loses any whitespace at its ends, even a line break. A cell loses only spaces, no-break spaces and tabs.
- A carriage return alone in a quoted cell makes its row span several lines, as a line feed does.
- A range or an accuracy with more than nine decimal places is refused, and never rounded. So is one beyond about 9.2 billion, with the same message. Both limits are on the value, however it's written.
- A charge can't have a positive exponent.
- With `--labs`, a blank name before, between or after a gauge's labs is refused. Without `--labs`, even a lone semicolon in that column is refused.
- A control character in a lab's or a gauge's id, such as a line break, is printed as U+FFFD.
