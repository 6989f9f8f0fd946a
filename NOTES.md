# Notes

## Open questions
- **How long does a new calibration last?** The spec gives only one due date for each gauge. We take an optional `interval_days` for each, and otherwise assume 365. It counts from the day that the gauge leaves, so it never ends later than the lab's certificate would.
- **May a gauge be used on its due date?** We say yes. It's overdue from the next day.
- **Must a gauge leave by its due date?** We let it leave as late as the first shipping day after. So one that's due on a Friday may sit overdue, and unused, until Monday.
- **Is a rental worse than another shipment?** The spec gives no price for a rental. We say that it is, unless the user gives one.
- **What is "at once"?** Inspections have dates and no hours, so a gauge serves one inspection a day.

## Rules that must always hold
1. No inspection is given a gauge that's away or overdue.
2. A gauge that's given to an inspection covers its whole range, at its accuracy or better.
3. No gauge is in two places at once.
4. Every gauge has exactly one status on each day.
5. Every inspection has a gauge or a rental on each of its days.
6. We never rent on a day when the gauges in the shop could do the work.
7. Every gauge that falls due during the plan is on a packing list in time.

## Other rules
- A gauge is away on the day that it leaves, and can be used on the day that it's back.
- A gauge that's due on the plan's last day, or later, isn't sent. One that's due just before may leave after that day.
- An inspection gives up its usual gauge only if that saves a rental, or another inspection names the same gauge. It keeps yesterday's stand-in where it can, but may change gauges between days.
- A usual gauge that doesn't suit its inspection isn't an error. The inspection gets a stand-in or a rental.
- Inspections that ended before the plan's first day are left out, and the summary counts them.
- Case doesn't matter in gauge ids, kinds and column names. It does in units, since mN isn't MN.
- A range or an accuracy with more than nine decimal places is refused, and never rounded.
- A calibration interval that's shorter than the turnaround is refused.
- There's one lab, and a shipment holds any number of gauges.
- The same files, options and first day always give the same plan.
