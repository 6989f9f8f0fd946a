# Notes

## Open questions
- Should a gauge be refused because one of its labs has a turnaround that's longer than its interval, if another of them would do? That refusal was asked for with `--labs`, and one of the owner's examples still has it, so it stays. But it's the one case where a gauge is refused though some choice of trips would keep the rules. Taking the slow lab out of its `labs` gets a plan.

## Rules that must always hold
1. No inspection is given a gauge that's away or overdue.
2. A gauge that's given to an inspection covers its whole range, at its accuracy or better.
3. No gauge is in two places at once: it serves one inspection a day.
4. Every gauge has exactly one status on each day.
5. Every inspection has one gauge or one rental on each of its days, and nothing on any other day.
6. We never rent on a day when the gauges in the shop could do the work.
7. Every gauge that falls due during the plan is on a packing list in time, unless it's at the lab until after the plan ends.
8. A schedule is chosen by the rental days that it really has, and the charges of the labs that it really uses, which are the ones that the plan prints.
9. A gauge is packed only while it's in the shop, and no earlier than `--max-early` allows. A gauge that the plan sends leaves and returns only on shipping days.
10. No gauge is packed twice for one trip, and no shipment is listed twice.
11. A packing list's Due and Next due are the dates that the gauge's status follows.
12. No inspection is given a gauge whose kind is spelled with different capitals from its own.
13. A gauge that's still at the lab on the plan's first day is never used or packed before the first shipping day on or after its `back` date.
14. No plan's last day is more than 3,660 days after its first.
15. No gauge is sent to a lab that isn't approved for it.
16. No gauge is used or packed again before the lab on its packing list has returned it.
17. Changing only the lab of one trip, or of one whole shipment, never gives a better plan that keeps the rules.
18. No printed plan has a gauge's first trip on any day but its `ship_on`, if it has one.
19. A gauge whose `ship_on` is within the plan is on that day's packing list.
20. Quotes never silently join two complete rows of a file into one.
21. No plan is printed from files in which one kind has two units that differ only in case.
22. No packing list has a gauge whose Next due is before the day that it's back.

## Other rules
- A new calibration lasts 365 days from the day that the gauge leaves, unless `interval_days` is given.
- A gauge is usable on its due date, and may leave as late as the next shipping day.
- Without a rental charge, avoiding rentals outranks shipping charges.
- The last aim, after the other four, is the fewest trips to any but the gauge's preferred lab.
- The order of aims is the same whether or not gauges are at the lab when the plan starts, even ones that come back after it ends. One that's back on or before the first day is in the shop from that day.
- A gauge is away on the day that it leaves, and can be used on the day that it's back.
- A gauge that's due on the plan's last day, or later, isn't sent, unless its `ship_on` is within the plan. One that's due just before may leave after that day.
- A `ship_on` that would break rule 7, 9 or 13 is refused, and never moved: one that isn't a shipping day, is before the gauge is back, is earlier than `--max-early` allows, or is after the first shipping day on which the gauge is overdue and in the shop.
- A `ship_on` after the plan's last day is held to those rules only if the plan has to send the gauge. Otherwise it may be any date.
- An inspection gives up its usual gauge only if that saves a rental, or another inspection names the same gauge. After that, as many inspections as possible keep yesterday's gauge, but one may change gauges between days.
- A usual gauge that doesn't suit its inspection isn't an error. The inspection gets a stand-in or a rental.
- Inspections that ended before the plan's first day are left out, and the summary counts their rows. Those rows must still be valid, name no unknown gauge, and have no kind, or unit of a kind, that differs from another only in case.
- Case doesn't matter in gauge ids, lab ids and column names.
- Kinds that differ only as ß does from ss, or a ligature from its letters, are one kind, which is printed as it was first typed. Units that differ in that way are two units, and aren't refused.
- In ids, kinds and units, invisible characters and spare spaces don't matter, and nor does which µ or Ω was typed. Other letters from different alphabets differ, even if they look alike.
- The no-break spaces are U+00A0, the narrow U+202F and the figure space U+2007. A `gauge` cell with only invisible characters is blank too.
- A carriage return alone in a quoted cell makes its row span several lines, as a line feed does.
- A range or an accuracy with more than nine decimal places is refused, and never rounded. So is one beyond about 9.2 billion, with the same message. Both limits are on the value, however it's written.
- A charge can't have a positive exponent, though a range or an accuracy can.
- A calibration interval that's shorter than the turnaround is refused. With `--labs`, that's the turnaround of any lab that the gauge names.
- Rule 22 looks only at this plan's trips. A gauge's last trip may leave a later plan with no way to keep it.
- A `back` date that moves past the gauge's `due` is refused.
- A shipment is what leaves for one lab on one day, and holds any number of gauges.
- With `--labs`, every gauge names its approved labs, even one that isn't due. A blank before its first name is refused, like one between or after them.
- Without `--labs` there's one lab, and anything but a blank in the `labs` column is refused, even a lone semicolon.
- A control character in a lab's id, such as a line break, is printed as U+FFFD, as in a gauge's.
- `--gauge-charge` is refused with `--labs` even if it's 0.
- The same files, options and first day always give the same plan.
