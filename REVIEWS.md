# Reviews

## 2027-01-08, at b1fc5d5
**No bug was found.**

### What was tried
All of it ran on the built program.
- 6,000 small made-up shops, with announced days, one or three labs, 16-day shutdowns, gauges at the lab, intervals as short as the turnaround, and `--max-early` from 0 to 400. The 2,084 that were refused were just those with a `ship_on` that NOTES.md rules out. The other 3,916 passed the audits in test/. Each day's assignments were also compared with every other way to hand out the gauges, and each printed reason with the statuses. All were right.
- Odd files: empty, swapped, cut short, linked, piped, not UTF-8, or with a BOM, other line endings, stray quotes, repeated rows or columns, or cells of several lines. Odd numbers, dates, names and time zones, plans of 3,660 and 3,661 days, and a full disk.
- Shops built around a known plan with no rentals.
- Large shops, up to ten years of 2,000 gauges (37 s), and a year of them with 20 labs each (26 s).

### For the owner to decide
None of these is counted as a bug, but each could hurt a user. The worst is first.

1. **Should a note be allowed to span lines?** Two ditto marks in `note` make a gauge vanish, with no warning. The file is valid CSV, in which C's row is part of B's note. So with `--from 2027-01-11 --until 2027-02-10`, C is on no packing list and has no status. It takes a file that's typed by hand, and is caught if an inspection names C.

       id,kind,unit,min,max,accuracy,due,note
       A,mic,mm,0,25,0.002,2027-09-01,bench 3
       B,mic,mm,0,25,0.002,2027-09-01,"
       C,mic,mm,0,25,0.002,2027-01-15,"

2. **Should the search try harder when there's one spare?** It can rent needlessly even when each gauge goes only once. The misses that you accepted were of gauges that go several times.
   - Take 12 like gauges, due in 2027 on 01-18, 01-27, 01-28, 02-24, 02-20, 03-02, 02-26, 03-03, 03-10, 03-15, 04-03 and 04-15, and 11 inspections that each run from 01-09 to 05-05.
   - With `--from 2027-01-09 --turnaround 7 --shipment-charge 40 --gauge-charge 5`, the plan has 2 rental days. Sending one each Monday from 01-11, in that order, has none and costs the same, as `ship_on` shows.
   - Of 100 shops built that way, it missed in none with 8 gauges, 5 with 12, and 75 with 26, by up to 8 rental days.
3. **Should the plan warn of gauges that fall due just as it ends?** A gauge that's due on 2027-02-10 isn't mentioned in a plan that ends that day. The next plan, from 02-11, then rents for an inspection on 02-12. One plan for both periods sends the gauge on 02-03, and rents nothing. A later `--until` gets the gauge listed.
4. **Should a `ship_on` override `--max-early`, or the last day to leave?** This is NOTES.md's open question. From 2027-01-11, there's no plan if a gauge that's due on 06-01 is announced for 01-19, though the ticket says that a gauge goes "even if it isn't due until that last day or later". Nor is there one if a gauge that was due on 01-06 is announced for 01-12.
5. **Should units that differ only in case be refused, as kinds are?** An inspection in `MM` whose usual gauge is in `mm` gets a rental, marked "none owned". So does one in `℃` (one character) whose gauge is in `°C`.
6. **Should a repeated inspection row get a warning?** One that's pasted twice is taken to need two gauges, so the plan rents the second.
7. **Are these times acceptable?** A year of 2,000 gauges and 20,000 inspections took 11 s, but 19 s with 90-day intervals and 50 s with 30-day ones. A quarter with 500 gauges of one kind, with assorted ranges and all in use every day, took 100 s.

Smaller things:
- `2.5E+01` in a file is refused as not "a number with at most 9 decimal places", though `2.5E-02` is read.
- If `--from` or `--turnaround` is given twice, the last one wins, with no warning.

## 2027-01-08, a second review, at c40241c
**No bug was found.** This one looked where the first didn't, and the first one's questions still stand.

### What was tried
All of it ran on the built program.
- **Planning again after every shipment.** 200 made-up shops were each planned up to 12 times. Each new gauges file took `due` and `back` from the last packing list, and `ship_on` from the next month's lists. None of the 2,050 plans was refused, and all passed test/audit.py.
- **The tickets' promise that plans stay as they were.** 600 shops got the same output as from the build before `ship_on`. The 300 with one lab also got the same as from the build before `--labs`.
- **Text that resembles something else.** Ids such as `#12`, `null`, `=A1` and `None.`, or with escape codes. Decimal commas, fractions, exponents and numbers that overflow. Kinds and units that look nearly alike, short and long rows, two files joined together, lists and blanks as options, and the plan piped back in. Each was read rightly or refused, with the right line even after blank lines and cells of several lines.
- **Other ways to be large.** `--max-early` up to 9,999, 60-day turnarounds, 1-day intervals for ten years, 2,700 closed days, 200,000 past inspections (10 s), a year of 2,000 gauges of many kinds that are all in daily use (23 s), and a year of 10,000 gauges (51 s).
- **Plans against a rival.** Shops with no inspections were compared with the fewest shipments possible. Others were compared with their own plans under fewer labs, a smaller `--max-early`, or no `--rental-charge`. In 120 shops, approving a rush for every gauge saved as many rentals as using nothing but the rush.

### For the owner to decide
README.md says that a better plan may exist, so none of these is counted as a bug. But the first three are misses where each gauge goes just once, and README.md doesn't describe them. The worst is first.

1. **Should the search try harder to gather gauges for a lab that's cheap in bulk?** Approving a second lab raised a quarter's charges by up to 40%, from 2,250 to 3,150 for 150 gauges. README.md's "up to 6%" is only for a rush service. For a small case, take 30 gauges, one due each day from 2027-01-11, with no inspections, `--from 2027-01-11 --until 2027-02-10`, and the labs below. With `Post;Visit` approved, the plan has 22 shipments to Post, costing 1,200. With just `Visit`, it has one, costing 1,150.

       id,turnaround,shipment_charge,gauge_charge
       Post,7,0,40
       Visit,1,1000,5

2. **Should it try harder to save shipments when `--max-early` is small?** Take 90 gauges, one due each day from 2027-01-11, with no inspections, and `--from 2027-01-11 --until 2027-04-11 --turnaround 7 --shipment-charge 40 --max-early 7`. The plan has 13 shipments, costing 520. Ten would do, costing 400, as `ship_on` shows: keep shipping on the first shipping day after the earliest due date that's left, with every gauge that may go. That sends some gauges late, but charges are the higher aim. With 354 such gauges it's 50 shipments against 38, or 12 against 11 with the default `--max-early`.
3. **May `--rental-charge` give a dearer plan than leaving it out?** Counting rentals at 30 a day in both, it did in 1 of 100 shops of 10 gauges, 11 of 100 with 40, and 30 of 100 with 150, by up to 70. Some of those plans rented more and saved nothing on shipping.
4. **May a new plan be worse than the rest of the old one, when nothing has changed?** With gauges that go several times, it was worse in rentals or cost in 137 of the 1,850 plans that were made again. Three of those had no rental charge and still rented more, by up to 3 days.

Smaller things:
- A cell that holds only a no-break space looks blank, but is refused in `gauge` and `interval_days`. In `gauge`, the message is "there's no gauge", followed by nothing that can be seen.
- Ten days with 1,000 gauges of one kind, nearly all in use, whose ranges overlap in one long chain, took 9 s. With 2,000 it took 41 s, and with 4,000 it was stopped at 200 s. A real shop is unlikely to look like that.
