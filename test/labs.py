#!/usr/bin/env python3
"""Audits shops with several labs, and sees that no other lab is better for a trip or a shipment."""
import sys

sys.dont_write_bytecode = True
from common.lab_audit import audit_choice_of_labs
from common.plan_audit import audit
from common.shops import make_shop, with_labs

TIME_LIMIT = 60  # seconds for the largest plan, which takes about 4

for seed in range(40):
    shop = make_shop(seed, gauge_count=seed % 20, inspection_count=seed % 7 * 10, length=90)
    shop = with_labs(shop, seed, approvals=[1, 2, 3, 4, 4])
    audit_choice_of_labs(shop, audit(f"seed {seed}", shop))
shop = make_shop(41, gauge_count=1_000, inspection_count=10_000, length=365)
audit("a year with four labs", with_labs(shop, 41, approvals=[2]), TIME_LIMIT)
