# Notes

## Open questions
- **How long does a new calibration last?** The spec gives only one due date for each gauge. We take an optional `interval_days` for each, and otherwise assume 365. It counts from the day that the gauge leaves, so it never ends later than the lab's certificate would.
- **May a gauge be used on its due date?** We say yes. It's overdue from the next day.
- **Must a gauge leave by its due date?** We let it leave as late as the first shipping day after. So one that's due on a Friday may sit overdue, and unused, until Monday.
- **Is a rental worse than another shipment?** The spec gives no price for a rental. We say that it is, unless the user gives one.
- **What is "at once"?** Inspections have dates and no hours, so a gauge serves one inspection a day.

## Rules that must always hold
1. No inspection is given a gauge that's away or overdue.
2. A gauge that's given to an inspection covers its whole range, at its accuracy or better.
3. No gauge is in two places at once.
4. Every gauge has exactly one status on each day.
5. Every inspection has a gauge or a rental on each of its days.
6. We never rent on a day when the gauges in the shop could do the work.
7. Every gauge that falls due during the plan is on a packing list in time.
