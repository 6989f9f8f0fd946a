#!/usr/bin/env python3
"""Audits shops whose intervals leave little to spare, and sees that just the hopeless are refused."""
import random
import subprocess
import sys

sys.dont_write_bytecode = True
from common.lab_audit import audit_choice_of_labs
from common.plan_audit import audit
from common.program import run
from common.shops import (START, announce, any_days, first_day_in_shop, make_shop,
                          next_shipping_day, with_labs)

TIME_LIMIT = 60  # seconds for the longest plan, which takes about 2


def tighten(shop, seed):
    """Adds a week's shutdown, and makes each interval barely longer than the turnarounds."""
    rng = random.Random(seed)
    shutdown = rng.randint(START + 14, shop.last)  # once the gauges at the lab are back
    gauges = {name: gauge._replace(interval=max(shop.labs[lab].turnaround for lab in gauge.labs)
                                   + rng.randrange(10))
              for name, gauge in shop.gauges.items()}
    return shop._replace(gauges=gauges, closed=shop.closed | set(range(shutdown, shutdown + 7)))


def has_way(shop, gauge):
    """Follows every choice of trips forward from the plan's first day."""
    waiting, seen = [(gauge.due, first_day_in_shop(shop, gauge), gauge.ship_on)], set()
    while waiting:
        due, home, ship_on = waiting.pop()
        if max(due + 1, home) > shop.last and not START <= ship_on <= shop.last:
            return True
        latest = next_shipping_day(shop, max(home, due + 1))
        for day in [ship_on] if ship_on else range(max(home, due - shop.max_early), latest + 1):
            for lab_id in gauge.labs:
                back = next_shipping_day(shop, day + shop.labs[lab_id].turnaround)
                state = day + gauge.interval, back, 0
                if day == next_shipping_day(shop, day) and back <= state[0] and state not in seen:
                    seen.add(state)
                    waiting.append(state)
    return False


def without_the_hopeless(shop):
    """Sees that each gauge with no way is refused, and then gives it a year's interval."""
    for name, gauge in shop.gauges.items():
        if not has_way(shop, gauge):
            try:
                run(shop, stderr=subprocess.PIPE)
                raise AssertionError(f"{name} has no way, but there's a plan")
            except subprocess.CalledProcessError as error:
                assert error.returncode == 2 and not error.stdout, name
                assert f"would run out before gauge {name} is back" in error.stderr, error.stderr
            shop = shop._replace(gauges={**shop.gauges, name: gauge._replace(interval=365)})
    return shop


for seed in range(40):
    shop = make_shop(seed, gauge_count=seed % 10, inspection_count=seed % 7 * 5, length=60)
    if seed % 2:
        shop = with_labs(shop, seed, approvals=[1, 2, 4])
    shop = tighten(shop, seed)
    if seed % 3 == 0:
        shop = announce(shop, any_days(shop, seed, share=0.5))
    shop = without_the_hopeless(shop)
    audit_choice_of_labs(shop, audit(f"seed {seed}", shop))
shop = with_labs(make_shop(41, gauge_count=30, inspection_count=1_000, length=3_660), 41, [1, 2])
audit("the longest plan", without_the_hopeless(tighten(shop, 41)), TIME_LIMIT)
