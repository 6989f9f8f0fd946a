"""Scores a schedule for itself, to see that no other lab is better for a trip or a shipment."""
from decimal import Decimal

from .plan_audit import most_served, suits
from .shops import START, first_day_in_shop, next_shipping_day


def follow(shop, gauge, trips):
    """Returns the days that the gauge is ready and its trips' margins, or None if a rule is broken."""
    due, home, ready, margins = gauge.due, first_day_in_shop(shop, gauge), set(), []
    for day, lab_id in sorted(trips.items()):
        latest = next_shipping_day(shop, max(home, due + 1))
        is_needed = max(due + 1, home) <= shop.last or gauge.ship_on == day <= shop.last
        if lab_id not in gauge.labs or not is_needed or not home <= day <= latest:
            return None
        ready.update(range(home, min(due + 1, day)))
        margins.append(due - day)
        due = day + gauge.interval
        home = next_shipping_day(shop, day + shop.labs[lab_id].turnaround)
        if home > due:
            return None
    if max(due + 1, home) <= shop.last:
        return None
    return ready.union(range(home, due + 1)), margins


def score(shop, schedule):
    """Returns the five aims in order, or None if a rule is broken."""
    ready, margins = {}, []
    for name, gauge in shop.gauges.items():
        if not (followed := follow(shop, gauge, schedule[name])):
            return None
        ready[name] = followed[0]
        margins += followed[1]

    suitable = [[name for name, gauge in shop.gauges.items() if suits(gauge.capability, job.need)]
                for job in shop.inspections]
    rentals = 0
    for day in range(START, shop.last + 1):
        choices = [[name for name in names if day in ready[name]]
                   for job, names in zip(shop.inspections, suitable) if job.first <= day <= job.last]
        rentals += len(choices) - most_served(choices)

    trips = [(name, *trip) for name in schedule for trip in schedule[name].items()]
    charges = sum(shop.labs[lab_id].shipment_charge for _, lab_id in {trip[1:] for trip in trips})
    charges += sum(shop.labs[lab_id].gauge_charge for _, _, lab_id in trips)
    rest = (sum(margin < 0 for margin in margins), sum(max(margin, 0) for margin in margins),
            sum(lab_id != shop.gauges[name].labs[0] for name, _, lab_id in trips))
    if shop.rental_charge:
        return charges + rentals * Decimal(shop.rental_charge), rentals, *rest
    return rentals, charges, *rest


def audit_choice_of_labs(shop, trips):
    schedule = {name: {day: lab_id for day, (lab_id, _) in trips[name].items()}
                for name in shop.gauges}
    found = score(shop, schedule)
    for day, lab_id in {trip for each in schedule.values() for trip in each.items()}:
        shipment = [name for name in schedule if schedule[name].get(day) == lab_id]
        for moved in [shipment] + [[name] for name in shipment]:
            for other in shop.labs.keys() - {lab_id}:
                changes = {name: {**schedule[name], day: other} for name in moved}
                rival = score(shop, {**schedule, **changes})
                assert rival is None or found <= rival, (day, moved, other)
