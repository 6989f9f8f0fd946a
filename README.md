# gauge-rotation

This command plans when a shop should send its gauges out for calibration. A gauge can't be used once its calibration has run out, and recalibrating it takes it away for days. So the command staggers the shipments, to leave a suitable gauge in the shop for every planned inspection wherever it can. It tells the quality office what to pack and when, which gauge stands in for one that's away, and on which days a gauge has to be rented.

## Making a plan
You give it two CSV files. The first lists the shop's gauges, with what each can measure and when its calibration is due. This is example/gauges.csv, in which TQ-1 is already overdue, and TQ-2 is at the lab until January 13:

    id,kind,unit,min,max,accuracy,due,interval_days,back
    MIC-1,micrometer,mm,0,25,0.002,2027-02-01,,
    MIC-2,micrometer,mm,0,50,0.002,2027-02-05,,
    MIC-3,micrometer,mm,0,25,0.01,2027-09-30,,
    BORE-1,bore gauge,mm,18,35,0.003,2027-02-19,,
    TQ-1,torque wrench,Nm,10,100,2,2027-01-06,180,
    TQ-2,torque wrench,Nm,5,50,1,2027-07-05,180,2027-01-13

The second lists the inspections, with what each needs and the gauge that it usually uses. This is example/inspections.csv:

    id,date,last_date,kind,unit,min,max,accuracy,gauge
    Hinge pins,2027-01-11,2027-02-26,micrometer,mm,6,20,0.004,MIC-1
    Clamp bolts,2027-01-14,,torque wrench,Nm,20,40,2,TQ-1
    Mount bolts,2027-01-14,2027-01-15,torque wrench,Nm,60,90,3,TQ-1
    Bushings,2027-02-03,2027-02-09,bore gauge,mm,20,22,0.005,BORE-1

Run these two commands from the project's folder. The first builds the program. The second plans from January 11, for a lab that takes 7 days, and charges 40 for a shipment and 5 for each gauge in it.

    stet build
    tmp/main example/gauges.csv example/inspections.csv --from 2027-01-11 --turnaround 7 --shipment-charge 40 --gauge-charge 5

It prints this plan:

    Calibration plan for 2027-01-11 to 2027-02-26
    2 shipments, costing 100.00
    2 rental days

    PACKING LISTS
    Ship 2027-01-11, back 2027-01-18: 2 gauges, costing 50.00
    Gauge  Description                    Due         Next due
    MIC-2  micrometer 0 to 50 mm ±0.002   2027-02-05  2028-01-11
    TQ-1   torque wrench 10 to 100 Nm ±2  2027-01-06  2027-07-10

    Ship 2027-01-27, back 2027-02-03: 2 gauges, costing 50.00
    Gauge   Description                    Due         Next due
    MIC-1   micrometer 0 to 25 mm ±0.002   2027-02-01  2028-01-27
    BORE-1  bore gauge 18 to 35 mm ±0.003  2027-02-19  2028-01-27

    STAND-INS
    Dates                     Inspection   Needs                         Use    Because
    2027-01-14                Clamp bolts  torque wrench 20 to 40 Nm ±2  TQ-2   TQ-1 is away
    2027-01-27 to 2027-02-02  Hinge pins   micrometer 6 to 20 mm ±0.004  MIC-2  MIC-1 is away

    RENTALS
    Dates                     Inspection   Rent                          Suitable gauges
    2027-01-14 to 2027-01-15  Mount bolts  torque wrench 60 to 90 Nm ±3  1 away

## Reading the plan
- **The summary** at the top gives the plan's dates and its totals. A rental day is one gauge rented for one day.
- **Each packing list** is one shipment. Its gauges are away from the day that it ships, and can be used again on the day that it's back. Due is the last day of a gauge's old calibration, and Next due is the last day of the one that it gets on this trip.
- **The stand-ins** say which of the shop's gauges an inspection should use in place of its usual one, and why. Here Hinge pins uses MIC-2 while MIC-1 is away, which is why the two are in different shipments.
- **The rentals** say when the shop has no gauge for an inspection, and what a rented one has to measure. The last column says where the shop's own suitable gauges are. Here only TQ-1 reaches 90 Nm, and it's away.

On any day that isn't listed, an inspection uses its usual gauge. An inspection that names none is always listed. If an inspection uses two gauges for the same need, and keeps one while it rents in place of the other, the rental's line ends by saying which, as in `; replaces MIC-1`.

## Planning again
The command remembers nothing between runs, and never changes your files. So once a shipment has left, change these cells for each of its gauges before you plan again:
1. Set `due` to the gauge's Next due on the packing list.
2. Set `back` to the day that the packing list says it's back. Add that column if the file doesn't have it.
3. Clear `ship_on`, if the gauge has one.

After the first shipment above, its two gauges' rows become:

    MIC-2,micrometer,mm,0,50,0.002,2028-01-11,,2027-01-18
    TQ-1,torque wrench,Nm,10,100,2,2027-07-10,180,2027-01-18

Then plan from a later day, or leave `--from` out to plan from today. If the lab is late, change `back` to the day that you now expect. A `back` date that has passed does no harm. The new plan may move shipments that haven't left yet, so use `ship_on` for any that you've already announced.

## Several labs
With `--labs`, each trip goes to one of the labs that are approved for its gauge. A rush service is just another lab. This is example/labs.csv:

    id,turnaround,shipment_charge,gauge_charge
    TorqueCal,14,45,12
    TorqueCal rush,2,110,20
    Midland,7,40,5

Each gauge then names its approved labs, as in example/gauges_with_labs.csv:

    id,kind,unit,min,max,accuracy,due,interval_days,back,labs
    MIC-1,micrometer,mm,0,25,0.002,2027-02-01,,,Midland
    MIC-2,micrometer,mm,0,50,0.002,2027-02-05,,,Midland
    MIC-3,micrometer,mm,0,25,0.01,2027-09-30,,,Midland
    BORE-1,bore gauge,mm,18,35,0.003,2027-02-19,,,Midland
    TQ-1,torque wrench,Nm,10,100,2,2027-01-06,180,,TorqueCal;TorqueCal rush
    TQ-2,torque wrench,Nm,5,50,1,2027-07-05,180,2027-01-13,TorqueCal;TorqueCal rush

Plan with both of those files:

    tmp/main example/gauges_with_labs.csv example/inspections.csv --labs example/labs.csv --from 2027-01-11

The rush saves both rental days:

    Calibration plan for 2027-01-11 to 2027-02-26
    3 shipments, costing 225.00
      TorqueCal rush: 1 shipment, costing 130.00
      Midland: 2 shipments, costing 95.00
    0 rental days

    PACKING LISTS
    Ship 2027-01-11 to TorqueCal rush, back 2027-01-13: 1 gauge, costing 130.00
    Gauge  Description                    Due         Next due
    TQ-1   torque wrench 10 to 100 Nm ±2  2027-01-06  2027-07-10

    Ship 2027-01-27 to Midland, back 2027-02-03: 2 gauges, costing 50.00
    Gauge   Description                    Due         Next due
    MIC-1   micrometer 0 to 25 mm ±0.002   2027-02-01  2028-01-27
    BORE-1  bore gauge 18 to 35 mm ±0.003  2027-02-19  2028-01-27

    Ship 2027-02-05 to Midland, back 2027-02-12: 1 gauge, costing 45.00
    Gauge  Description                   Due         Next due
    MIC-2  micrometer 0 to 50 mm ±0.002  2027-02-05  2028-02-05

    STAND-INS
    Dates                     Inspection   Needs                         Use    Because
    2027-01-14                Clamp bolts  torque wrench 20 to 40 Nm ±2  TQ-2   TQ-1 is in use
    2027-01-27 to 2027-02-02  Hinge pins   micrometer 6 to 20 mm ±0.004  MIC-2  MIC-1 is away

    RENTALS
    None.

A shipment is what leaves for one lab on one day, so two labs on one day are two shipments. Shipping days and the rules for when a gauge leaves are the same for every lab. Add `--rental-charge 30`, and the plan rents instead, since that's cheaper than the rush.

## Keeping an announced day
Once you've told the inspectors when to hand a gauge in, put that date in its `ship_on` column. The gauge then leaves on that day for its first trip of the plan, even where another day would save a rental or a shipment. The plan still chooses its lab and its later trips, and other gauges may join its shipment. Clear the date once the gauge has left.

If the date is within the plan, the gauge goes even if it isn't due until the plan's last day or later. If the date is after the plan, and the gauge needn't go, it's left out. The date never lengthens the plan.

A date before the plan's first day is refused. So is one that would have the plan send the gauge:
- at a weekend or on a closed day,
- before it's `back`,
- earlier than `--max-early` allows,
- after the first shipping day on which it's overdue and in the shop, or
- on a day from which some trip would have to come back after its Next due.

## The files
All three files are CSV in UTF-8, with a header. Columns may come in any order. One called `note` is ignored, and any other unknown column is refused. Dates are YYYY-MM-DD. Spaces at either end of a cell or a column's name are ignored, including no-break spaces, so a cell with nothing else is blank.

A quoted cell, such as a note, may have several lines. But a row that spans several lines is refused if its cells hold, between them, at least as many commas as the header line has, since that's how two rows look when stray quotes or ditto marks have joined them. If it really is one row, put its note on one line, or use fewer commas.

| Column | In | Meaning |
|-|-|-|
| `id` | gauges, inspections | A gauge's id is unique. An inspection that needs several gauges has a row for each. |
| `kind`, `unit` | gauges, inspections | A gauge can only serve an inspection of the same kind and unit. Units aren't converted. |
| `min`, `max` | gauges, inspections | The range that the gauge covers, or the inspection needs. |
| `accuracy` | gauges, inspections | The largest error, in that unit, so smaller is better. |
| `due` | gauges | The last day on which it may be used. |
| `interval_days` | gauges, optional | How long a new calibration lasts, from the day it leaves. The default is 365. It can't be shorter than the turnaround. |
| `back` | gauges, optional | When it returns, if it's at the lab now. `due` is then its new due date. A `back` date after the plan's first day that isn't a shipping day moves to the next one. `due` doesn't move, and can't be before it. |
| `labs` | gauges, with `--labs` | Its approved labs, separated by semicolons, with the preferred one first. Every gauge needs at least one, and it's refused if any of them has a turnaround longer than its interval, even if another would do. Without `--labs`, leave it out or blank. |
| `ship_on` | gauges, optional | The day that's been announced for its first trip of the plan. Leave it blank to let the plan choose. |
| `date` | inspections | Its day. It occupies one gauge for the whole day. |
| `last_date` | inspections, optional | Its last day, if it takes several. Weekends count. |
| `gauge` | inspections, optional | Its usual gauge. |
| `id` | labs | It's unique, and has no semicolon. Case doesn't matter, and it's printed as it's spelled here. |
| `turnaround`, `shipment_charge` | labs | As for the options of those names. |
| `gauge_charge` | labs, optional | As for `--gauge-charge`. The default is 0. |

`min`, `max` and `accuracy` may have an exponent, as in `2.5E+01` or `2e-3`, and are read exactly.

A kind is printed with the capitals that were typed. Two kinds that differ only in case, in one file or between the two, are refused, since either might be a slip of the shift key. If they really are different gauges, give them different names, such as "thread plug 6H" and "thread ring 6h".

Two units of one kind that differ only in case, such as `mm` and `MM`, are refused in the same way. Different kinds may still have `mΩ` and `MΩ`. In a unit, `℃` is `°C` and `℉` is `°F`, and they're printed the second way.

## Options
| Option | Meaning |
|-|-|
| `--labs FILE` | The labs to choose among. It can't be used with the next three options, which describe a shop's only lab. |
| `--turnaround DAYS` | Required without `--labs`. Calendar days from leaving the shop to being usable again. |
| `--shipment-charge AMOUNT` | Required without `--labs`. The charge for each shipment, there and back. |
| `--gauge-charge AMOUNT` | A further charge for each gauge in a shipment. |
| `--rental-charge AMOUNT` | A day's rent for one gauge. With this, the plan rents where that's cheaper than shipping. |
| `--max-early DAYS` | How long before its due date a gauge may leave. The default is 30, and more may save a rental. |
| `--closed DATE` | A holiday, and may be repeated. Nothing leaves or arrives on one, or at a weekend. |
| `--from DATE` | The plan's first day. The default is today. |
| `--until DATE` | Plans at least this far. Otherwise the plan ends with the last inspection. |
| `--status` | Also prints whether each gauge is ready, away or overdue on each day. |

A plan's last day may be at most 3,660 days after its first, which is about ten years. An inspection or an `--until` that goes further is refused. The limit isn't on `due`, `back`, `ship_on` or `--closed`, on dates before the plan, or on the dates in a packing list.

The command exits with 0 when it has printed a plan, even one with rentals, with 2 for a wrong option or file, and with 3 if the output couldn't be written.

## How it chooses
A gauge whose calibration would run out during the plan leaves no later than the first shipping day after its due date, or as soon as it can if it's already overdue. One with a `ship_on` makes its first trip on that day. Within that, the command aims first for the fewest rental days, then for the lowest shipping charges of all labs together, then to send gauges by their due dates, then to send them as late as it can, and last for the fewest trips to any but a gauge's preferred lab. It doesn't count on a gauge that's already at the lab until the day that it's `back`.

No trip comes back after its Next due, even one that returns after the plan ends. On that day itself is fine. A weekend or a shutdown can make a trip longer than its turnaround, so the plan may use another day or another approved lab, even if that costs a shipment or a rental. If no choice of a gauge's trips keeps all of these rules, the gauge is refused and there's no plan.

It's a search, so a better plan may exist, though never one that differs only in the lab of one trip or of one whole shipment. A year with 2,000 gauges and 20,000 inspections takes about 10 seconds, or 50 if every gauge goes monthly. One with five times as many of each can take several minutes. It's slower when most gauges are in use every day: a quarter with 200 like gauges, all in use, takes 2 seconds, one with 1,600 takes 50, and one with 500 of assorted ranges takes 100. Choosing between two labs for each gauge takes about as long as having one.

## What's proved, and what's tested
A rule that's proved holds for every input, while one that's tested has only been tried on some. The proofs are about the plan that the command works out. They don't show that it always finishes with one. The steps before and after are only tested, and every rule below relies on them:
- **Reading the files and options.** That includes refusing a gauge that's on two rows, keeping a kind's capitals, refusing kinds or units that differ only in case, refusing rows that quotes may have joined, matching a gauge's `labs` to the labs file, refusing a lab that's slower than a gauge's interval, and the reason that's given for any refusal.
- **Passing the plan's dates, `--max-early` and `--rental-charge` to the planner.** The rules are proved for the values that it's given.
- **Printing the plan.** That includes listing every stand-in and rental, the cost of the rentals, and each lab's line in the summary.

**Proved of the plan's dates:** they're chosen to start on `--from`, if that's given, and to run just far enough to reach `--until` and the last inspection. The last day is never more than 3,660 days after the first.

**Proved of the assignments:**
- No inspection is given a gauge that's away or overdue.
- A gauge that's sent is away until its lab's turnaround is over, and then until the next shipping day if that isn't one.
- A gauge whose `back` date is after the plan's first day is away until the first shipping day on or after that date. It's neither used nor packed before then.
- A gauge that's given to an inspection has its kind and unit, and covers its whole range at its accuracy or better.
- No gauge is given to two inspections on one day.
- Every gauge has exactly one status on each day.
- Each row of the inspections file has one gauge or one rental on each of its days within the plan, and nothing on any other day.

**Proved of the shipments:**
- A gauge is sent if it's due before the plan's last day, unless it's at the lab until after the plan ends. It's also sent if its `ship_on` is within the plan. No other gauge is sent, not even one that's due on the last day.
- A gauge leaves by the first shipping day on which it's overdue and in the shop, which may be after the plan ends. So its status is never overdue on a shipping day.
- A gauge leaves only on a shipping day, from the plan's first day on, while it's in the shop, and no earlier than `--max-early` allows.
- A gauge whose `ship_on` is within the plan is on that day's packing list. If a gauge has a `ship_on`, its first trip is never on any other day.
- There's no plan if a `ship_on` is before the first day. A later date is refused only if keeping it would break one of these rules.
- A gauge is sent only to a lab that's approved for it, and is neither used nor packed again before that lab has returned it.
- The packing lists agree with the statuses and assignments about which gauges leave, when, and for which labs.
- The packing lists are in order of date and then of the labs file, with at most one a day for each lab. None is empty, or has a gauge twice.
- A packing list's Due and Next due are the dates that the gauge's status follows before and after that trip.
- No packing list has a gauge whose Next due is before the day that it's back.

**Proved of the search:**
- It refuses a shop only if no choice of days and labs keeps the rules above.
- It compares finished schedules by the rental days and packing-list charges that they'd really have, and then by late trips, days early and trips to any but the preferred lab.
- It never keeps a change that makes a schedule worse by that measure.
- Changing only the lab of one trip, or of one whole shipment, never gives a better plan that keeps the rules.

**Checked on every run:** a day has no more rentals than its ready gauges make necessary. The gauges are handed out by a library's solver, which isn't proved. Each day's answer is compared with a count that's proved to be the fewest possible, and the command would stop with an error rather than print more. Other shipping days might still have needed fewer rentals.

**Only tested:**
- That as many inspections as possible keep their usual gauges, and then yesterday's, and the reasons that are printed when one can't.
- That the right gauge is named when a calibration has to run out, and that the search never picks a trip that leaves no way to go on. The tests compare both with trying every choice of a gauge's trips.
- How good the schedule is. The tests compare it with others on tiny shops, with and without `ship_on`. For three gauges that each go once, to one lab, no schedule is better. For two that may go several times, to one or two labs, no other choice of their last trips is better.

**The search is known to miss better schedules.** On made-up shops:
- With two gauges that may go several times to one lab, it misses in about 1 shop in 100.
- Over a year, it misses about 1 time in 10 for a gauge that goes every 90 days, and half the time for one that goes every 30.
- With like gauges that have one spare and must go one a week, it rents needlessly in about 1 in 20 shops of 12 gauges, and 3 in 4 shops of 26, for up to 8 days.
- Approving a further lab can give a slightly worse plan. Where a rush seldom pays, about 1 shop in 5 cost more with it approved, by up to 6%.
- It can fail to gather gauges for a lab that's cheap in bulk. Approving a second lab beside one raised charges by up to 40%.
- With a small `--max-early`, it can use more shipments than it needs: 13 where 10 would do, for 90 gauges with `--max-early 7`.
- `--rental-charge` can give a slightly dearer plan than leaving it out, counting rentals in both. It did in 1 in 100 shops of 10 gauges, and 30 in 100 shops of 150.
- Planning again, when nothing has changed, can give a worse plan than the rest of the old one. With gauges that go several times, it did about 1 time in 14.

## Checking a change
`stet prove --thorough` checks the proofs, and `stet test --thorough --scripts` runs the tests. The command's steps are in src/main.stet. A module's tests are beside it, and those that run the whole command are in src/cases, with a file for each subject.

These scripts check the built program's output against the rules, using the shops and audits in test/common:
- test/audit.py, for shops of up to 2,000 gauges, with several units, rental charges and inspections that need several gauges.
- test/pools.py, within a time limit, for 200 gauges of one kind that are nearly all in use.
- test/labs.py, for up to 1,000 gauges with four labs. On the small shops, it tries every other lab for each trip and each shipment.
- test/announced.py, in the same way, for shops whose gauges have a `ship_on`.
- test/tight.py, in the same way, for shops with a shutdown and intervals that are barely longer than the turnarounds. It also checks which gauges are refused.

test/run.sh checks the built program's exit codes, and test/readme.py checks that the examples on this page run as shown.
