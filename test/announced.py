#!/usr/bin/env python3
"""Audits shops whose gauges have announced days, and sees that no other lab is better for them."""
import sys

sys.dont_write_bytecode = True
from common.lab_audit import audit_choice_of_labs
from common.plan_audit import audit
from common.shops import START, announce, any_days, make_shop, with_labs

TIME_LIMIT = 60  # seconds for the largest plan, which takes about 4


def next_month(trips):
    return {name: min(each) for name, each in trips.items() if each and min(each) < START + 30}


for seed in range(30):
    shop = make_shop(seed, gauge_count=seed % 20, inspection_count=seed % 7 * 10, length=90)
    if seed % 2:
        shop = with_labs(shop, seed, approvals=[1, 2, 4])
    audit(f"seed {seed}, planned again", announce(shop, next_month(audit(f"seed {seed}", shop))))
    shop = announce(shop, any_days(shop, seed, share=[0.3, 0.6, 1][seed % 3]))
    audit_choice_of_labs(shop, audit(f"seed {seed}, with any days", shop))
shop = make_shop(31, gauge_count=1_000, inspection_count=10_000, length=365)
audit("a year", announce(shop, any_days(shop, 31, share=0.5)), TIME_LIMIT)
