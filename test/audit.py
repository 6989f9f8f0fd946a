#!/usr/bin/env python3
"""Runs the built program on made-up shops, and audits what it prints as a quality office would.

It works out where every gauge is from the input and the packing lists alone, so it covers the
reading and the printing, which the proofs don't.
"""
import os
import random
import re
import subprocess
from collections import defaultdict, namedtuple
from datetime import date
from decimal import Decimal

START = date(2027, 1, 9).toordinal()  # a Saturday

Capability = namedtuple("Capability", "unit kind low high accuracy")
Lab = namedtuple("Lab", "turnaround shipment_charge gauge_charge")
Gauge = namedtuple("Gauge", "capability due interval back labs ship_on", defaults=[("",), 0])
Inspection = namedtuple("Inspection", "name need first last usual")
# `labs` is by id. If there's no labs file, the only id is blank.
Shop = namedtuple("Shop", "gauges inspections last labs max_early closed rental_charge")
Line = namedtuple("Line", "gauge usual")  # `usual` is None if the line doesn't say


def iso(day):
    return date.fromordinal(day).isoformat() if day else ""


def day_of(text):
    return date.fromisoformat(text).toordinal()


def days_of(text):
    return range(day_of(text[:10]), day_of(text[-10:]) + 1)


def suits(offer, need):
    return (offer.kind == need.kind and offer.unit == need.unit and offer.low <= need.low
            and need.high <= offer.high and offer.accuracy <= need.accuracy)


def describe(capability):
    return "{kind} {low} to {high} {unit} ±{accuracy}".format(**capability._asdict())


def next_shipping_day(shop, day):
    while date.fromordinal(day).weekday() > 4 or day in shop.closed:
        day += 1
    return day


def first_day_in_shop(shop, gauge):
    return next_shipping_day(shop, gauge.back) if gauge.back > START else START


def one_lab(turnaround):
    return {"": Lab(turnaround, 40, 5)}


def make_shop(seed, gauge_count, inspection_count, length):
    rng = random.Random(seed)

    def capability():
        number = rng.randrange(2 + gauge_count // 25)
        kind = f"k{number}"
        low = rng.choice([-25, 0])
        unit = rng.choice([["mN", "MN"][number % 2]] * 4 + ["kN", "lbf"])  # no kind may have both
        return Capability(unit, kind, low, low + rng.choice([25, 50]), rng.choice([0.001, 0.01]))

    gauges, inspections = {}, []
    for number in range(gauge_count):
        due = START + rng.randint(-5, length + 5)
        back = START + rng.randint(-2, 9) if due > START + 9 and rng.random() < 0.1 else 0
        gauges[f"G{number}"] = Gauge(capability(), due, rng.choice([length // 3, 365]), back)

    names = list(gauges)
    while len(inspections) < inspection_count:
        name, first = f"I{len(inspections)}", START + rng.randint(-5, length - 9)
        for row in range(rng.choice([1, 1, 2, 3])):
            usual = rng.choice(names) if names and rng.random() < 0.9 else ""
            if row == 0 or rng.random() < 0.5:  # or else it needs a second gauge of the same sort
                need = gauges[usual].capability if usual and rng.random() < 0.9 else capability()
            inspections.append(Inspection(name, need, first, first + rng.choice([0, 0, 2, 9]), usual))

    closed = {START + rng.randrange(length) for _ in range(8)}
    return Shop(gauges, inspections, START + length, one_lab(rng.randint(1, 14)),
                rng.choice([0, 30, 30]), closed, rng.choice([None, None, "0.00", "2.35", "90.00"]))


def run(shop, time_limit=None, stderr=None):
    with open("gauges.csv", "w") as file:
        print("id,unit,kind,min,max,accuracy,due,interval_days,back,labs,ship_on", file=file)
        for name, (capability, due, interval, back, labs, ship_on) in shop.gauges.items():
            print(name, *capability, iso(due), interval, iso(back), ";".join(labs), iso(ship_on),
                  sep=",", file=file)
    with open("inspections.csv", "w") as file:
        print("id,unit,kind,min,max,accuracy,date,last_date,gauge", file=file)
        for name, need, first, last, usual in shop.inspections:
            print(name, *need, iso(first), iso(last), usual, sep=",", file=file)

    options = f"--from {iso(START)} --until {iso(shop.last)} --max-early {shop.max_early} --status"
    if "" in shop.labs:
        options += " --turnaround {} --shipment-charge {} --gauge-charge {}".format(*shop.labs[""])
    else:
        options += " --labs labs.csv"
        with open("labs.csv", "w") as file:
            print("id,turnaround,shipment_charge,gauge_charge", file=file)
            for name, lab in shop.labs.items():
                print(name, *lab, sep=",", file=file)
    options += "".join(f" --closed {iso(day)}" for day in shop.closed)
    if shop.rental_charge:
        options += f" --rental-charge {shop.rental_charge}"
    command = [os.environ["PROGRAM"], "gauges.csv", "inspections.csv", *options.split()]
    return subprocess.check_output(command, encoding="utf-8", timeout=time_limit, stderr=stderr)


def rows(table):
    return [re.split(r"  +", line) for line in table.strip().splitlines()[1:]]


def shipping_line(charges):
    return f"{len(charges):,} shipment{'' if len(charges) == 1 else 's'}, costing {sum(charges)}.00\n"


def audit_packing_lists(shop, summary, section):
    """Returns each gauge's trips, as a map from the day it leaves to its lab and return."""
    trips = defaultdict(dict)
    due = {name: gauge.due for name, gauge in shop.gauges.items()}
    home = {name: first_day_in_shop(shop, gauge) for name, gauge in shop.gauges.items()}
    charges, departures = {lab_id: [] for lab_id in shop.labs}, []
    for packing_list in section.split("Ship ")[1:]:
        heading, table = packing_list.split("\n", 1)
        leaves, lab_id, back = re.match(r"(\S+)(?: to (.+))?, back (\S+):", heading).groups("")
        leaves, lab, back = day_of(leaves), shop.labs[lab_id], day_of(back)
        assert leaves == next_shipping_day(shop, leaves), heading
        assert back == next_shipping_day(shop, leaves + lab.turnaround), heading
        count = len(rows(table))
        charge = lab.shipment_charge + lab.gauge_charge * count
        assert count and re.search(f": {count:,} gauges?, costing {charge}.00$", heading)
        charges[lab_id].append(charge)
        departures.append((leaves, list(shop.labs).index(lab_id)))
        for name, description, printed_due, next_due in rows(table):
            assert description == describe(shop.gauges[name].capability), name
            assert lab_id in shop.gauges[name].labs, name
            ship_on = 0 if trips[name] else shop.gauges[name].ship_on
            assert ship_on in (0, leaves), name
            assert due[name] < shop.last or START <= ship_on <= shop.last, name
            assert leaves >= max(home[name], due[name] - shop.max_early), name
            assert leaves <= next_shipping_day(shop, max(home[name], due[name] + 1)), name
            assert day_of(printed_due) == due[name], name
            due[name], home[name] = leaves + shop.gauges[name].interval, back
            assert back <= day_of(next_due) == due[name], name
            trips[name][leaves] = lab_id, back

    assert all(due[name] >= shop.last or home[name] > shop.last for name in shop.gauges)
    assert all(gauge.ship_on in trips[name] for name, gauge in shop.gauges.items()
               if START <= gauge.ship_on <= shop.last)
    assert departures == sorted(set(departures))
    lines = shipping_line(sum(charges.values(), []))
    lines += "".join(f"  {lab_id}: {shipping_line(each)}"
                     for lab_id, each in charges.items() if lab_id and each)
    assert re.search(f"\n{re.escape(lines)}[\\d,]+ rental", summary), summary
    return trips


def audit_statuses(shop, trips, section):
    """Returns the gauges that are ready on each day."""
    printed, ready = defaultdict(list), defaultdict(set)
    for name, dates, status in rows(section):
        printed[name] += [(day, status) for day in days_of(dates)]

    for name, gauge in shop.gauges.items():
        due, back, expected = gauge.due, first_day_in_shop(shop, gauge), []
        for day in range(START, shop.last + 1):
            if day in trips[name]:
                due, back = day + gauge.interval, trips[name][day][1]
            status = "away" if day < back else "overdue" if day > due else "ready"
            expected.append((day, status))
            if status == "ready":
                ready[day].add(name)
        assert printed[name] == expected, name
    return ready


def stand_in_line(row):
    return Line(row[3], "" if row[4] == "no gauge was named" else row[4].split(" is ")[0])


def rental_line(row):
    return Line(None, row[3].partition("; replaces ")[2] or None)


def lines_by_day(table, read_line):
    """Returns a table's lines, by day and then by inspection and need."""
    lines = defaultdict(lambda: defaultdict(list))
    for row in rows(table):
        for day in days_of(row[0]):
            lines[day][row[1], row[2]].append(read_line(row))
    return lines


def most_served(choices):
    """Returns how many of these lists can each be given a different one of their own gauges."""
    holder = {}

    def serve(job, tried):
        for gauge in choices[job]:
            if gauge not in tried:
                tried.add(gauge)
                if gauge not in holder or serve(holder[gauge], tried):
                    holder[gauge] = job
                    return True
        return False

    return sum(serve(job, set()) for job in range(len(choices)))


def usual_gauges_kept(group, lines):
    """Returns the gauges of the rows that aren't listed. The lines must leave no doubt which."""
    left = [job.usual for job in group]
    for line in lines:
        if line.usual is not None:
            left.remove(line.usual)

    count = len(group) - len(lines)
    named = [gauge for gauge in left if gauge]  # a row that names none is always listed
    assert 0 <= count <= len(named)
    assert count in (0, len(named)) or len(set(named)) == 1, f"which of {named} may be used?"
    return named[:count]


def audit_day(jobs, fit, stand_ins, rentals):
    """`fit` has the ready gauges that suit each need. Returns the number of rentals."""
    # A line names an inspection and a need, so rows that share both are audited as a group.
    groups = defaultdict(list)
    for job in jobs:
        groups[job.name, describe(job.need)].append(job)
    assert stand_ins.keys() | rentals.keys() <= groups.keys()

    in_use = []
    for key, group in groups.items():
        gauges = [line.gauge for line in stand_ins[key]]
        gauges += usual_gauges_kept(group, stand_ins[key] + rentals[key])
        assert fit[group[0].need].issuperset(gauges), key
        in_use += gauges
    assert len(in_use) == len(set(in_use)), "a gauge is in two places"

    rented = sum(map(len, rentals.values()))
    assert rented == len(jobs) - most_served([fit[job.need] for job in jobs])
    return rented


def audit_assignments(shop, ready, summary, stand_in_table, rental_table):
    stand_ins = lines_by_day(stand_in_table, stand_in_line)
    rentals = lines_by_day(rental_table, rental_line)
    suitable = {need: {name for name, gauge in shop.gauges.items() if suits(gauge.capability, need)}
                for need in {job.need for job in shop.inspections}}

    rental_days = 0
    for day in range(START, shop.last + 1):
        jobs = [job for job in shop.inspections if job.first <= day <= job.last]
        fit = {job.need: suitable[job.need] & ready[day] for job in jobs}
        try:
            rental_days += audit_day(jobs, fit, stand_ins[day], rentals[day])
        except AssertionError as error:
            raise AssertionError(iso(day)) from error
    assert all(START <= day <= shop.last for day in stand_ins.keys() | rentals.keys())

    cost = f", costing {Decimal(shop.rental_charge) * rental_days}" if shop.rental_charge else ""
    assert re.search(f"\n{rental_days:,} rental days?{cost}\n", summary), summary


def audit(title, shop, time_limit=None):
    print(f"{title}: {len(shop.gauges)} gauges and {len(shop.inspections)} inspections", flush=True)
    plan = run(shop, time_limit)
    summary, packing_lists, stand_ins, rentals, statuses = re.split(r"\n[A-Z -]+\n", plan)
    trips = audit_packing_lists(shop, summary, packing_lists)
    ready = audit_statuses(shop, trips, statuses)
    audit_assignments(shop, ready, summary, stand_ins, rentals)
    return trips


if __name__ == "__main__":
    for seed in range(60):
        shop = make_shop(seed, gauge_count=seed % 20, inspection_count=seed % 7 * 10, length=90)
        audit(f"seed {seed}", shop)
    audit("seed 61", make_shop(61, gauge_count=2_000, inspection_count=20_000, length=365))
    audit("the longest plan", make_shop(62, gauge_count=100, inspection_count=3_000, length=3_660))
