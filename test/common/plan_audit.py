"""Audits what the program prints, as a quality office would.

It works out where every gauge is from the input and the packing lists alone, so it covers the
reading and the printing, which the proofs don't.
"""
import re
from collections import defaultdict, namedtuple
from datetime import date
from decimal import Decimal

from .program import run
from .shops import START, first_day_in_shop, iso, next_shipping_day

Line = namedtuple("Line", "gauge usual")  # `usual` is None if the line doesn't say


def day_of(text):
    return date.fromisoformat(text).toordinal()


def days_of(text):
    return range(day_of(text[:10]), day_of(text[-10:]) + 1)


def suits(offer, need):
    return (offer.kind == need.kind and offer.unit == need.unit and offer.low <= need.low
            and need.high <= offer.high and offer.accuracy <= need.accuracy)


def describe(capability):
    return "{kind} {low} to {high} {unit} ±{accuracy}".format(**capability._asdict())


def rows(table):
    return [re.split(r"  +", line) for line in table.strip().splitlines()[1:]]


def shipping_line(charges):
    return f"{len(charges):,} shipment{'' if len(charges) == 1 else 's'}, costing {sum(charges)}.00\n"


def audit_packing_lists(shop, summary, section):
    """Returns each gauge's trips, as a map from the day it leaves to its lab and return."""
    trips = defaultdict(dict)
    due = {name: gauge.due for name, gauge in shop.gauges.items()}
    home = {name: first_day_in_shop(shop, gauge) for name, gauge in shop.gauges.items()}
    charges, departures = {lab_id: [] for lab_id in shop.labs}, []
    for packing_list in section.split("Ship ")[1:]:
        heading, table = packing_list.split("\n", 1)
        leaves, lab_id, back = re.match(r"(\S+)(?: to (.+))?, back (\S+):", heading).groups("")
        leaves, lab, back = day_of(leaves), shop.labs[lab_id], day_of(back)
        assert leaves == next_shipping_day(shop, leaves), heading
        assert back == next_shipping_day(shop, leaves + lab.turnaround), heading
        count = len(rows(table))
        charge = lab.shipment_charge + lab.gauge_charge * count
        assert count and re.search(f": {count:,} gauges?, costing {charge}.00$", heading)
        charges[lab_id].append(charge)
        departures.append((leaves, list(shop.labs).index(lab_id)))
        for name, description, printed_due, next_due in rows(table):
            assert description == describe(shop.gauges[name].capability), name
            assert lab_id in shop.gauges[name].labs, name
            ship_on = 0 if trips[name] else shop.gauges[name].ship_on
            assert ship_on in (0, leaves), name
            assert due[name] < shop.last or START <= ship_on <= shop.last, name
            assert leaves >= max(home[name], due[name] - shop.max_early), name
            assert leaves <= next_shipping_day(shop, max(home[name], due[name] + 1)), name
            assert day_of(printed_due) == due[name], name
            due[name], home[name] = leaves + shop.gauges[name].interval, back
            assert back <= day_of(next_due) == due[name], name
            trips[name][leaves] = lab_id, back

    assert all(due[name] >= shop.last or home[name] > shop.last for name in shop.gauges)
    assert all(gauge.ship_on in trips[name] for name, gauge in shop.gauges.items()
               if START <= gauge.ship_on <= shop.last)
    assert departures == sorted(set(departures))
    lines = shipping_line(sum(charges.values(), []))
    lines += "".join(f"  {lab_id}: {shipping_line(each)}"
                     for lab_id, each in charges.items() if lab_id and each)
    assert re.search(f"\n{re.escape(lines)}[\\d,]+ rental", summary), summary
    return trips


def audit_statuses(shop, trips, section):
    """Returns the gauges that are ready on each day."""
    printed, ready = defaultdict(list), defaultdict(set)
    for name, dates, status in rows(section):
        printed[name] += [(day, status) for day in days_of(dates)]

    for name, gauge in shop.gauges.items():
        due, back, expected = gauge.due, first_day_in_shop(shop, gauge), []
        for day in range(START, shop.last + 1):
            if day in trips[name]:
                due, back = day + gauge.interval, trips[name][day][1]
            status = "away" if day < back else "overdue" if day > due else "ready"
            expected.append((day, status))
            if status == "ready":
                ready[day].add(name)
        assert printed[name] == expected, name
    return ready


def stand_in_line(row):
    return Line(row[3], "" if row[4] == "no gauge was named" else row[4].split(" is ")[0])


def rental_line(row):
    return Line(None, row[3].partition("; replaces ")[2] or None)


def lines_by_day(table, read_line):
    """Returns a table's lines, by day and then by inspection and need."""
    lines = defaultdict(lambda: defaultdict(list))
    for row in rows(table):
        for day in days_of(row[0]):
            lines[day][row[1], row[2]].append(read_line(row))
    return lines


def most_served(choices):
    """Returns how many of these lists can each be given a different one of their own gauges."""
    holder = {}

    def serve(job, tried):
        for gauge in choices[job]:
            if gauge not in tried:
                tried.add(gauge)
                if gauge not in holder or serve(holder[gauge], tried):
                    holder[gauge] = job
                    return True
        return False

    return sum(serve(job, set()) for job in range(len(choices)))


def usual_gauges_kept(group, lines):
    """Returns the gauges of the rows that aren't listed. The lines must leave no doubt which."""
    left = [job.usual for job in group]
    for line in lines:
        if line.usual is not None:
            left.remove(line.usual)

    count = len(group) - len(lines)
    named = [gauge for gauge in left if gauge]  # a row that names none is always listed
    assert 0 <= count <= len(named)
    assert count in (0, len(named)) or len(set(named)) == 1, f"which of {named} may be used?"
    return named[:count]


def audit_day(jobs, fit, stand_ins, rentals):
    """`fit` has the ready gauges that suit each need. Returns the number of rentals."""
    # A line names an inspection and a need, so rows that share both are audited as a group.
    groups = defaultdict(list)
    for job in jobs:
        groups[job.name, describe(job.need)].append(job)
    assert stand_ins.keys() | rentals.keys() <= groups.keys()

    in_use = []
    for key, group in groups.items():
        gauges = [line.gauge for line in stand_ins[key]]
        gauges += usual_gauges_kept(group, stand_ins[key] + rentals[key])
        assert fit[group[0].need].issuperset(gauges), key
        in_use += gauges
    assert len(in_use) == len(set(in_use)), "a gauge is in two places"

    rented = sum(map(len, rentals.values()))
    assert rented == len(jobs) - most_served([fit[job.need] for job in jobs])
    return rented


def audit_assignments(shop, ready, summary, stand_in_table, rental_table):
    stand_ins = lines_by_day(stand_in_table, stand_in_line)
    rentals = lines_by_day(rental_table, rental_line)
    suitable = {need: {name for name, gauge in shop.gauges.items() if suits(gauge.capability, need)}
                for need in {job.need for job in shop.inspections}}

    rental_days = 0
    for day in range(START, shop.last + 1):
        jobs = [job for job in shop.inspections if job.first <= day <= job.last]
        fit = {job.need: suitable[job.need] & ready[day] for job in jobs}
        try:
            rental_days += audit_day(jobs, fit, stand_ins[day], rentals[day])
        except AssertionError as error:
            raise AssertionError(iso(day)) from error
    assert all(START <= day <= shop.last for day in stand_ins.keys() | rentals.keys())

    cost = f", costing {Decimal(shop.rental_charge) * rental_days}" if shop.rental_charge else ""
    assert re.search(f"\n{rental_days:,} rental days?{cost}\n", summary), summary


def audit(title, shop, time_limit=None):
    print(f"{title}: {len(shop.gauges)} gauges and {len(shop.inspections)} inspections", flush=True)
    plan = run(shop, time_limit)
    summary, packing_lists, stand_ins, rentals, statuses = re.split(r"\n[A-Z -]+\n", plan)
    trips = audit_packing_lists(shop, summary, packing_lists)
    ready = audit_statuses(shop, trips, statuses)
    audit_assignments(shop, ready, summary, stand_ins, rentals)
    return trips
