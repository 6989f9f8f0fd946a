# gauge-rotation

Staggers shipments of gauges to calibration labs, so that a shop can still perform every planned inspection. It prints packing lists, stand-in assignments and the dates when a rental is needed.

    stet build
    tmp/main example/gauges.csv example/inspections.csv --from 2027-01-11 --turnaround 7 --shipment-charge 40 --gauge-charge 5

    Calibration plan for 2027-01-11 to 2027-02-26
    2 shipments, costing 100.00
    2 rental days

    PACKING LISTS
    Ship 2027-01-11, back 2027-01-18: 2 gauges, costing 50.00
    Gauge  Description                    Due         Next due
    MIC-2  micrometer 0 to 50 mm ±0.002   2027-02-05  2028-01-11
    TQ-1   torque wrench 10 to 100 Nm ±2  2027-01-06  2027-07-10

    Ship 2027-01-27, back 2027-02-03: 2 gauges, costing 50.00
    Gauge   Description                    Due         Next due
    MIC-1   micrometer 0 to 25 mm ±0.002   2027-02-01  2028-01-27
    BORE-1  bore gauge 18 to 35 mm ±0.003  2027-02-19  2028-01-27

    STAND-INS
    Dates                     Inspection   Needs                         Use    Because
    2027-01-14                Clamp bolts  torque wrench 20 to 40 Nm ±2  TQ-2   TQ-1 is away
    2027-01-27 to 2027-02-02  Hinge pins   micrometer 6 to 20 mm ±0.004  MIC-2  MIC-1 is away

    RENTALS
    Dates                     Inspection   Rent                          Suitable gauges
    2027-01-14 to 2027-01-15  Mount bolts  torque wrench 60 to 90 Nm ±3  1 away

On any day that isn't listed, an inspection uses its usual gauge. An inspection that names none is always listed. If an inspection uses two gauges for the same need, and keeps one while it rents in place of the other, the rental's line ends by saying which, as in `; replaces MIC-1`.

## Several labs
With `--labs`, each trip goes to one of the labs that are approved for its gauge. A rush service is just another lab:

    id,turnaround,shipment_charge,gauge_charge
    TorqueCal,14,45,12
    TorqueCal rush,2,110,20
    Midland,7,40,5

Here the torque wrenches have `TorqueCal;TorqueCal rush` in their `labs` column, and the rush saves both rental days:

    tmp/main example/gauges_with_labs.csv example/inspections.csv --labs example/labs.csv --from 2027-01-11

    Calibration plan for 2027-01-11 to 2027-02-26
    3 shipments, costing 225.00
      TorqueCal rush: 1 shipment, costing 130.00
      Midland: 2 shipments, costing 95.00
    0 rental days

    PACKING LISTS
    Ship 2027-01-11 to TorqueCal rush, back 2027-01-13: 1 gauge, costing 130.00
    Gauge  Description                    Due         Next due
    TQ-1   torque wrench 10 to 100 Nm ±2  2027-01-06  2027-07-10

    Ship 2027-01-27 to Midland, back 2027-02-03: 2 gauges, costing 50.00
    Gauge   Description                    Due         Next due
    MIC-1   micrometer 0 to 25 mm ±0.002   2027-02-01  2028-01-27
    BORE-1  bore gauge 18 to 35 mm ±0.003  2027-02-19  2028-01-27

    Ship 2027-02-05 to Midland, back 2027-02-12: 1 gauge, costing 45.00
    Gauge  Description                   Due         Next due
    MIC-2  micrometer 0 to 50 mm ±0.002  2027-02-05  2028-02-05

    STAND-INS
    Dates                     Inspection   Needs                         Use    Because
    2027-01-14                Clamp bolts  torque wrench 20 to 40 Nm ±2  TQ-2   TQ-1 is in use
    2027-01-27 to 2027-02-02  Hinge pins   micrometer 6 to 20 mm ±0.004  MIC-2  MIC-1 is away

    RENTALS
    None.

A shipment is what leaves for one lab on one day, so two labs on one day are two shipments. Shipping days and the rules for when a gauge leaves are the same for every lab. Add `--rental-charge 30`, and the plan rents instead, since that's cheaper than the rush.

## Keeping an announced day
Once you've told the inspectors when to hand a gauge in, put that date in its `ship_on` column. The gauge then leaves on that day for its first trip of the plan, even where another day would save a rental or a shipment. The plan still chooses its lab and its later trips, and other gauges may join its shipment. Clear the date once the gauge has left.

If the date is within the plan, the gauge goes even if it isn't due until the plan's last day or later. If the date is after the plan, and the gauge needn't go, it's left out. The date never lengthens the plan.

A date before the plan's first day is refused. So is one that would have the plan send the gauge:
- at a weekend or on a closed day,
- before it's `back`,
- earlier than `--max-early` allows, or
- after the first shipping day on which it's overdue and in the shop.

## The files
All are CSV in UTF-8, with a header. Columns may come in any order. One called `note` is ignored, and any other unknown column is refused. Dates are YYYY-MM-DD.

| Column | In | Meaning |
|-|-|-|
| `id` | gauges, inspections | A gauge's id is unique. An inspection that needs several gauges has a row for each. |
| `kind`, `unit` | gauges, inspections | A gauge can only serve an inspection of the same kind and unit. Units aren't converted. |
| `min`, `max` | gauges, inspections | The range that the gauge covers, or the inspection needs. |
| `accuracy` | gauges, inspections | The largest error, in that unit, so smaller is better. |
| `due` | gauges | The last day on which it may be used. |
| `interval_days` | gauges, optional | How long a new calibration lasts, from the day it leaves. The default is 365. |
| `back` | gauges, optional | When it returns, if it's at the lab now. `due` is then its new due date. A `back` date after the plan's first day that isn't a shipping day moves to the next one. `due` doesn't move, and can't be before it. |
| `labs` | gauges, with `--labs` | Its approved labs, separated by semicolons, with the preferred one first. Every gauge needs at least one, and its interval can't be shorter than any of their turnarounds. Without `--labs`, leave it out or blank. |
| `ship_on` | gauges, optional | The day that's been announced for its first trip of the plan. Leave it blank to let the plan choose. |
| `date` | inspections | Its day. It occupies one gauge for the whole day. |
| `last_date` | inspections, optional | Its last day, if it takes several. Weekends count. |
| `gauge` | inspections, optional | Its usual gauge. |
| `id` | labs | It's unique, and has no semicolon. Case doesn't matter, and it's printed as it's spelled here. |
| `turnaround`, `shipment_charge` | labs | As for the options of those names. |
| `gauge_charge` | labs, optional | As for `--gauge-charge`. The default is 0. |

A kind is printed with the capitals that were typed. Two kinds that differ only in case, in one file or between the two, are refused, since either might be a slip of the shift key. If they really are different gauges, give them different names, such as "thread plug 6H" and "thread ring 6h".

## Options
| Option | Meaning |
|-|-|
| `--labs FILE` | The labs to choose among. It can't be used with the next three options, which describe a shop's only lab. |
| `--turnaround DAYS` | Required without `--labs`. Calendar days from leaving the shop to being usable again. |
| `--shipment-charge AMOUNT` | Required without `--labs`. The charge for each shipment, there and back. |
| `--gauge-charge AMOUNT` | A further charge for each gauge in a shipment. |
| `--rental-charge AMOUNT` | A day's rent for one gauge. With this, the plan rents where that's cheaper than shipping. |
| `--max-early DAYS` | How long before its due date a gauge may leave. The default is 30, and more may save a rental. |
| `--closed DATE` | A holiday, and may be repeated. Nothing leaves or arrives on one, or at a weekend. |
| `--from DATE` | The plan's first day. The default is today. |
| `--until DATE` | Plans at least this far. Otherwise the plan ends with the last inspection. |
| `--status` | Also prints whether each gauge is ready, away or overdue on each day. |

A plan's last day may be at most 3,660 days after its first, which is about ten years. An inspection or an `--until` that goes further is refused. The limit isn't on `due`, `back`, `ship_on` or `--closed`, on dates before the plan, or on the dates in a packing list.

It exits with 0 when it has printed a plan, even one with rentals, with 2 for a wrong option or file, and with 3 if the output couldn't be written.

## How it chooses
A gauge whose calibration would run out during the plan leaves no later than the first shipping day after its due date, or as soon as it can if it's already overdue. One with a `ship_on` makes its first trip on that day. Within that, the command aims first for the fewest rental days, then for the lowest shipping charges of all labs together, then to send gauges by their due dates, then to send them as late as it can, and last for the fewest trips to any but a gauge's preferred lab. It doesn't count on a gauge that's already at the lab until the day that it's `back`.

It's a search, so a better plan may exist, though never one that differs only in the lab of one trip or of one whole shipment. A year with 2,000 gauges and 20,000 inspections takes up to about 10 seconds, and one with five times as many of each can take several minutes. It's slower when most gauges are in use every day: a quarter with 200 like gauges, all in use, takes 2 seconds, and one with 1,600 takes 50. Choosing between two labs for each gauge takes about as long as having one.

## What's proved, and what's tested
The proofs run from the data that was read to the plan that's handed over for printing. They're about the plans that the command makes, and don't show that it always finishes with one.

**Proved of the plan's dates:** it starts on `--from`, if that's given, and runs just far enough to reach `--until` and the last inspection. Its last day is never more than 3,660 days after its first.

**Proved of the assignments:**
- No inspection is given a gauge that's away or overdue. A gauge that's sent is away until the first shipping day once the turnaround of that trip's lab is over.
- A gauge that's still at the lab on the plan's first day is away until the first shipping day on or after its `back` date, and is neither used nor packed before then. Moving that date changes nothing else that was read.
- A gauge that's given to an inspection has its kind and unit, and covers its whole range at its accuracy or better.
- No gauge is given to two inspections on one day. That a gauge can't be on two rows of its file is only tested.
- Every gauge has exactly one status on each day.
- Each row of the inspections file has one gauge or one rental on each of its days from the plan's first on, and nothing on any other day.

**Proved of the shipments:**
- A gauge is sent when, and only when, its `ship_on` is within the plan, or its calibration runs out during the plan and it isn't at the lab until after the plan ends. It leaves by the first shipping day on which it's overdue and in the shop, so no gauge's status is ever overdue on a shipping day.
- A gauge leaves only on a shipping day, from the plan's first day on, while it's in the shop, and no earlier than `--max-early` allows.
- A gauge whose `ship_on` is within the plan is on that day's packing list, and no gauge's first trip is on any day but its `ship_on`, if it has one.
- There's no plan if a `ship_on` is before the first day. The check of these dates refuses nothing that a schedule could have kept within these rules.
- A gauge is sent only to a lab that's approved for it, and is neither used nor packed again before the lab on its packing list has returned it.
- The packing lists send the same gauges, on the same days and to the same labs, that the statuses and assignments assume. They're in order of date and then of the labs file, with at most one a day for each lab. None is empty, or has a gauge twice.
- A packing list's Due and Next due are the dates that the gauge's status follows before and after that trip.

**Proved of the search:**
- It scores each finished schedule by the rental days and shipping charges that its plan would have, and then by its late trips, days early and trips to other than the preferred lab. The charges are those of the labs that it uses, and are the total of its packing lists' charges.
- Changing only the lab of one trip, or of one whole shipment, never gives a better plan that keeps the rules.
- It never keeps a change that makes that score worse. That it finds a good schedule is only tested.

**Checked on every run:** a day has no more rentals than its ready gauges make necessary. The gauges are handed out by a library's solver, which isn't proved. Each day's answer is compared with a count that's proved to be the fewest possible, and the command would panic rather than print more.

**Only tested:**
- How good the schedule is. On generated shops with one lab and three gauges that go once, no schedule beats the search's on the four aims. With two gauges that may go several times, holidays, a gauge charge and one or two labs, no other choice of their last trips does, on all five. Both hold when some gauges have a `ship_on`, too. With one lab, about 1 such shop in 100 has a better schedule that moves earlier trips too. Misses are commoner in longer plans: over a year, about 1 in 10 for a gauge that goes every 90 days, and half for one that goes every 30. Approving a further lab sends the search another way, so it can give a slightly worse plan: on made-up shops where a rush seldom pays, about 1 in 5 cost more with it approved, by up to 6%.
- That as many inspections as possible keep their usual gauges, and then yesterday's, and the reasons that are printed when one can't.
- Reading the files and options, the reason that's given for a refusal, and printing, including the cost of the rentals and each lab's line in the summary. Matching the names in a gauge's `labs` to the labs file is part of that reading. It's also only tested that a kind keeps its capitals as it's read, and that two which differ only in case are refused. test/audit.py checks the built program's output against the rules, for shops of up to 2,000 gauges, with several units, rental charges and inspections that need several gauges. test/pools.py does the same, within a time limit, for 200 gauges of one kind that are nearly all in use. test/labs.py does it for shops of up to 1,000 gauges with four labs, and on the small ones tries every other lab for each trip and each shipment. test/announced.py does both for shops whose gauges have a `ship_on`.
