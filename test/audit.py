#!/usr/bin/env python3
"""Runs the built program on made-up shops, and audits what it prints as a quality office would.

It works out where every gauge is from the input and the packing lists alone, so it covers the
reading and the printing, which the proofs don't.
"""
import os
import random
import re
import subprocess
from collections import defaultdict, namedtuple
from datetime import date

START = date(2027, 1, 9).toordinal()  # a Saturday

Capability = namedtuple("Capability", "kind low high accuracy")
Gauge = namedtuple("Gauge", "capability due interval back")
Inspection = namedtuple("Inspection", "need first last usual")
Shop = namedtuple("Shop", "gauges inspections last turnaround max_early closed")


def iso(day):
    return date.fromordinal(day).isoformat() if day else ""


def day_of(text):
    return date.fromisoformat(text).toordinal()


def days_of(text):
    return range(day_of(text[:10]), day_of(text[-10:]) + 1)


def suits(offer, need):
    return (offer.kind == need.kind and offer.low <= need.low and need.high <= offer.high
            and offer.accuracy <= need.accuracy)


def next_shipping_day(shop, day):
    while date.fromordinal(day).weekday() > 4 or day in shop.closed:
        day += 1
    return day


def make_shop(seed, gauge_count, inspection_count, length):
    rng = random.Random(seed)

    def capability():
        kind = f"k{rng.randrange(2 + gauge_count // 25)}"
        low = rng.choice([-25, 0])
        return Capability(kind, low, low + rng.choice([25, 50]), rng.choice([0.001, 0.01]))

    gauges, inspections = {}, {}
    for number in range(gauge_count):
        due = START + rng.randint(-5, length + 5)
        back = START + rng.randint(-2, 9) if due > START + 9 and rng.random() < 0.1 else 0
        gauges[f"G{number}"] = Gauge(capability(), due, rng.choice([length // 3, 365]), back)

    names = list(gauges)
    for number in range(inspection_count):
        first = START + rng.randint(-5, length - 9)
        usual = rng.choice(names) if names and rng.random() < 0.9 else ""
        need = gauges[usual].capability if usual and rng.random() < 0.9 else capability()
        inspections[f"I{number}"] = Inspection(need, first, first + rng.choice([0, 0, 2, 9]), usual)

    closed = {START + rng.randrange(length) for _ in range(8)}
    return Shop(gauges, inspections, START + length, rng.randint(1, 14), rng.choice([0, 30, 30]), closed)


def run(shop):
    with open("gauges.csv", "w") as file:
        print("id,unit,kind,min,max,accuracy,due,interval_days,back", file=file)
        for name, (capability, due, interval, back) in shop.gauges.items():
            print(name, "mm", *capability, iso(due), interval, iso(back), sep=",", file=file)
    with open("inspections.csv", "w") as file:
        print("id,unit,kind,min,max,accuracy,date,last_date,gauge", file=file)
        for name, (need, first, last, usual) in shop.inspections.items():
            print(name, "mm", *need, iso(first), iso(last), usual, sep=",", file=file)

    options = (f"--from {iso(START)} --until {iso(shop.last)} --turnaround {shop.turnaround} "
               f"--max-early {shop.max_early} --shipment-charge 40 --gauge-charge 5 --status")
    options += "".join(f" --closed {iso(day)}" for day in shop.closed)
    command = [os.environ["PROGRAM"], "gauges.csv", "inspections.csv", *options.split()]
    return subprocess.check_output(command, encoding="utf-8")


def rows(table):
    return [re.split(r"  +", line) for line in table.strip().splitlines()[1:]]


def audit_packing_lists(shop, summary, section):
    """Returns each gauge's trips, as a map from the day it leaves to the day it's back."""
    trips = defaultdict(dict)
    due = {name: gauge.due for name, gauge in shop.gauges.items()}
    home = {name: max(gauge.back, START) for name, gauge in shop.gauges.items()}
    total = 0
    for packing_list in section.split("Ship ")[1:]:
        heading, table = packing_list.split("\n", 1)
        leaves, back = map(day_of, re.findall(r"\d+-\d+-\d+", heading))
        assert leaves == next_shipping_day(shop, leaves), heading
        assert back == next_shipping_day(shop, leaves + shop.turnaround), heading
        total += 40 + 5 * len(rows(table))
        for name, _, printed_due, next_due in rows(table):
            assert leaves >= max(home[name], due[name] - shop.max_early), name
            assert leaves <= next_shipping_day(shop, max(home[name], due[name] + 1)), name
            assert day_of(printed_due) == due[name], name
            due[name], home[name] = leaves + shop.gauges[name].interval, back
            assert day_of(next_due) == due[name], name
            trips[name][leaves] = back

    assert all(due[name] >= shop.last or home[name] > shop.last for name in shop.gauges)
    assert f", costing {total}.00\n" in summary
    return trips


def audit_statuses(shop, trips, section):
    """Returns the gauges that are ready on each day."""
    printed, ready = defaultdict(list), defaultdict(set)
    for name, dates, status in rows(section):
        printed[name] += [(day, status) for day in days_of(dates)]

    for name, gauge in shop.gauges.items():
        due, back, expected = gauge.due, gauge.back, []
        for day in range(START, shop.last + 1):
            if day in trips[name]:
                due, back = day + gauge.interval, trips[name][day]
            status = "away" if day < back else "overdue" if day > due else "ready"
            expected.append((day, status))
            if status == "ready":
                ready[day].add(name)
        assert printed[name] == expected, name
    return ready


def audit_assignments(shop, ready, summary, stand_ins, rentals):
    listed = [(row[1], day, row[3]) for row in rows(stand_ins) for day in days_of(row[0])]
    rented = [(row[1], day, None) for row in rows(rentals) for day in days_of(row[0])]
    changes = {(name, day): gauge for name, day, gauge in listed + rented}
    assert len(changes) == len(listed) + len(rented)
    assert f"\n{len(rented)} rental day" in summary.replace(",", "")

    in_use = defaultdict(set)
    for name, inspection in shop.inspections.items():
        for day in range(max(inspection.first, START), inspection.last + 1):
            gauge = changes.pop((name, day), inspection.usual)
            if gauge is not None:
                assert gauge in ready[day] and gauge not in in_use[day], (name, iso(day))
                assert suits(shop.gauges[gauge].capability, inspection.need), (name, iso(day))
                in_use[day].add(gauge)
    assert not changes

    for name, day, _ in rented:
        need = shop.inspections[name].need
        assert not any(suits(shop.gauges[idle].capability, need) for idle in ready[day] - in_use[day])


def audit(seed, gauge_count, inspection_count, length):
    print(f"seed {seed}: {gauge_count} gauges and {inspection_count} inspections", flush=True)
    shop = make_shop(seed, gauge_count, inspection_count, length)
    summary, packing_lists, stand_ins, rentals, statuses = re.split(r"\n[A-Z -]+\n", run(shop))
    trips = audit_packing_lists(shop, summary, packing_lists)
    ready = audit_statuses(shop, trips, statuses)
    audit_assignments(shop, ready, summary, stand_ins, rentals)


if __name__ == "__main__":
    for seed in range(60):
        audit(seed, gauge_count=seed % 20, inspection_count=seed % 7 * 10, length=90)
    audit(61, gauge_count=2_000, inspection_count=20_000, length=365)
