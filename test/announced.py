#!/usr/bin/env python3
"""Audits shops whose gauges have announced days, and sees that no other lab is better for them."""
import random
import sys

sys.dont_write_bytecode = True
from audit import START, audit, first_day_in_shop, make_shop, next_shipping_day
from labs import audit_choice_of_labs, with_labs

TIME_LIMIT = 60  # seconds for the largest plan, which takes about 4


def announce(shop, days):
    gauges = {name: gauge._replace(ship_on=days.get(name, 0)) for name, gauge in shop.gauges.items()}
    return shop._replace(gauges=gauges)


def any_days(shop, seed, share):
    """Draws a day that keeps the rules for about this share of the gauges, due or not."""
    rng, days = random.Random(seed), {}
    for name, gauge in shop.gauges.items():
        home = first_day_in_shop(shop, gauge)
        window = range(max(home, gauge.due - shop.max_early), max(home, gauge.due + 1) + 1)
        if rng.random() < share:
            days[name] = next_shipping_day(shop, rng.choice(window))
    return days


def next_month(trips):
    return {name: min(each) for name, each in trips.items() if each and min(each) < START + 30}


if __name__ == "__main__":
    for seed in range(30):
        shop = make_shop(seed, gauge_count=seed % 20, inspection_count=seed % 7 * 10, length=90)
        if seed % 2:
            shop = with_labs(shop, seed, approvals=[1, 2, 4])
        audit(f"seed {seed}, planned again", announce(shop, next_month(audit(f"seed {seed}", shop))))
        shop = announce(shop, any_days(shop, seed, share=[0.3, 0.6, 1][seed % 3]))
        audit_choice_of_labs(shop, audit(f"seed {seed}, with any days", shop))
    shop = make_shop(31, gauge_count=1_000, inspection_count=10_000, length=365)
    audit("a year", announce(shop, any_days(shop, 31, share=0.5)), TIME_LIMIT)
