#!/usr/bin/env python3
"""Audits shops where many gauges can stand in for each other, and sees that they're planned in time."""
import random
import sys

sys.dont_write_bytecode = True
from common.plan_audit import audit
from common.shops import START, Capability, Gauge, Inspection, Shop, one_lab

TIME_LIMIT = 60  # seconds for one plan, which takes 2 or 3


def make_pool(size, model_count, spare_count):
    """Returns a shop with a few models of one kind of gauge, nearly all needed on every day."""
    rng = random.Random(size)
    gauges, inspections = {}, []
    for number in range(size):
        model = Capability("mm", "caliper", 0, 150 + 50 * rng.randrange(model_count), 0.02)
        gauges[f"G{number}"] = Gauge(model, START + rng.randrange(365), 365, 0)
        need = model._replace(low=rng.randrange(50), high=model.high - rng.randrange(50))
        if number >= spare_count:
            inspections.append(Inspection(f"I{number}", need, START, START + 90, f"G{number}"))
    return Shop(gauges, inspections, START + 90, one_lab(7), 30, set(), None)


for model_count in [1, 3]:
    for spare_count in [0, 3]:
        shop = make_pool(200, model_count, spare_count)
        audit(f"{model_count} models, {spare_count} spare", shop, TIME_LIMIT)
