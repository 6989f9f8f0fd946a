#!/usr/bin/env python3
"""Audits shops with one lab, from the smallest to the largest and the longest."""
import sys

sys.dont_write_bytecode = True
from common.plan_audit import audit
from common.shops import make_shop

for seed in range(60):
    shop = make_shop(seed, gauge_count=seed % 20, inspection_count=seed % 7 * 10, length=90)
    audit(f"seed {seed}", shop)
audit("seed 61", make_shop(61, gauge_count=2_000, inspection_count=20_000, length=365))
audit("the longest plan", make_shop(62, gauge_count=100, inspection_count=3_000, length=3_660))
