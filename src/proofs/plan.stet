part of plan

proof fn each_trip_is_packed_once(plan: Plan, shipments: [Shipment]) {
  spec departures = plan.departures

  require shipments.all_distinct(shipment => shipment.departure)
  require every shipment in shipments {
    shipment.gauges.all_distinct(gauge => gauge) and every gauge in shipment.gauges {
      gauge < departures.size and departures[gauge].has(shipment.departure)
    }
  }

  require every gauge, days in departures {
    every day in days {
      any shipment in shipments { shipment.departure == day and shipment.gauges.has(gauge) }
    }
  }

  claim shipments.sum(shipment => shipment.gauges.size) == departures.sum(days => days.size)

  prove every shipment in shipments {
    shipment.gauges.size == departures.sum(days => Int(days.has(shipment.departure)))
  } by {
    leaving =
      range_list(0, departures.size).filter(gauge => departures[gauge].has(shipment.departure))
    prove every gauge in 0..departures.size {
      leaving.has(gauge) == departures[gauge].has(shipment.departure)
    }

    prove every gauge in leaving { shipment.gauges.has(gauge) }
    same_members_same_size(shipment.gauges, leaving)
  }

  prove every gauge, days in departures {
    days.size == shipments.sum(shipment => Int(days.has(shipment.departure)))
  } by {
    timing.trips_are_spaced(plan.shop.gauges[gauge], days, plan.shop, plan.policy)
    same_members_same_size(
      days,
      shipments.map(shipment => shipment.departure).filter(day => days.has(day)),
    )
  }

  sum_by_rows_or_columns(
    shipments,
    departures,
    (shipment, days) => Int(days.has(shipment.departure)),
    shipment => shipment.gauges.size,
    days => days.size,
  )
}

proof fn same_members_same_size(first: [Int], second: [Int]) {
  require first.all_distinct(item => item) and second.all_distinct(item => item)
  require first.all(item => second.has(item)) and second.all(item => first.has(item))
  claim first.size == second.size

  pigeonhole(first, item => item, second)
  pigeonhole(second, item => item, first)
}

proof fn charges_add_up(shipments: [Shipment], per_shipment: Int, per_gauge: Int) {
  claim shipments.sum(shipment => per_shipment + per_gauge * shipment.gauges.size)
    == shipments.size * per_shipment + shipments.sum(shipment => shipment.gauges.size) * per_gauge
}
