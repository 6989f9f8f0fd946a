"""Makes up shops for the scripts. A day is a date's ordinal, and 0 stands for none."""
import random
from collections import namedtuple
from datetime import date

START = date(2027, 1, 9).toordinal()  # a Saturday

Capability = namedtuple("Capability", "unit kind low high accuracy")
Lab = namedtuple("Lab", "turnaround shipment_charge gauge_charge")
Gauge = namedtuple("Gauge", "capability due interval back labs ship_on", defaults=[("",), 0])
Inspection = namedtuple("Inspection", "name need first last usual")
# `labs` is by id. If there's no labs file, the only id is blank.
Shop = namedtuple("Shop", "gauges inspections last labs max_early closed rental_charge")


def iso(day):
    return date.fromordinal(day).isoformat() if day else ""


def next_shipping_day(shop, day):
    while date.fromordinal(day).weekday() > 4 or day in shop.closed:
        day += 1
    return day


def first_day_in_shop(shop, gauge):
    return next_shipping_day(shop, gauge.back) if gauge.back > START else START


def one_lab(turnaround):
    return {"": Lab(turnaround, 40, 5)}


def make_shop(seed, gauge_count, inspection_count, length):
    rng = random.Random(seed)

    def capability():
        number = rng.randrange(2 + gauge_count // 25)
        kind = f"k{number}"
        low = rng.choice([-25, 0])
        unit = rng.choice([["mN", "MN"][number % 2]] * 4 + ["kN", "lbf"])  # no kind may have both
        return Capability(unit, kind, low, low + rng.choice([25, 50]), rng.choice([0.001, 0.01]))

    gauges, inspections = {}, []
    for number in range(gauge_count):
        due = START + rng.randint(-5, length + 5)
        back = START + rng.randint(-2, 9) if due > START + 9 and rng.random() < 0.1 else 0
        gauges[f"G{number}"] = Gauge(capability(), due, rng.choice([length // 3, 365]), back)

    names = list(gauges)
    while len(inspections) < inspection_count:
        name, first = f"I{len(inspections)}", START + rng.randint(-5, length - 9)
        for row in range(rng.choice([1, 1, 2, 3])):
            usual = rng.choice(names) if names and rng.random() < 0.9 else ""
            if row == 0 or rng.random() < 0.5:  # or else it needs a second gauge of the same sort
                need = gauges[usual].capability if usual and rng.random() < 0.9 else capability()
            inspections.append(Inspection(name, need, first, first + rng.choice([0, 0, 2, 9]), usual))

    closed = {START + rng.randrange(length) for _ in range(8)}
    return Shop(gauges, inspections, START + length, one_lab(rng.randint(1, 14)),
                rng.choice([0, 30, 30]), closed, rng.choice([None, None, "0.00", "2.35", "90.00"]))


def with_labs(shop, seed, approvals):
    """Gives the shop four labs, and approves one of these numbers of them for each gauge."""
    rng = random.Random(seed)
    labs = {name: Lab(rng.randint(1, 14), rng.choice([0, 40, 40, 110]), rng.choice([0, 5, 5, 20]))
            for name in ["West", "North rush", "North", "East"]}
    gauges = {name: gauge._replace(labs=rng.sample(list(labs), rng.choice(approvals)))
              for name, gauge in shop.gauges.items()}
    return shop._replace(gauges=gauges, labs=labs)


def announce(shop, days):
    gauges = {name: gauge._replace(ship_on=days.get(name, 0)) for name, gauge in shop.gauges.items()}
    return shop._replace(gauges=gauges)


def any_days(shop, seed, share):
    """Draws a day that keeps the rules for about this share of the gauges, due or not."""
    rng, days = random.Random(seed), {}
    for name, gauge in shop.gauges.items():
        home = first_day_in_shop(shop, gauge)
        window = range(max(home, gauge.due - shop.max_early), max(home, gauge.due + 1) + 1)
        if rng.random() < share:
            days[name] = next_shipping_day(shop, rng.choice(window))
    return days
