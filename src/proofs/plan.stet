part of plan

proof fn each_trip_is_packed_once(plan: Plan, shipments: [Shipment]) {
  spec departures = plan.departures

  require shipments.all_distinct(shipment => shipment.departure)
  require every shipment in shipments {
    shipment.gauges.all_distinct(gauge => gauge) and every gauge in shipment.gauges {
      gauge < departures.size and departures[gauge].has(shipment.departure)
    }
  }

  require every gauge, trips in departures {
    every trip in trips {
      any shipment in shipments { shipment.departure == trip and shipment.gauges.has(gauge) }
    }
  }

  claim shipments.sum(shipment => shipment.gauges.size) == departures.sum(trips => trips.size)

  prove every shipment in shipments {
    shipment.gauges.size == departures.sum(trips => Int(trips.has(shipment.departure)))
  } by {
    leaving =
      range_list(0, departures.size).filter(gauge => departures[gauge].has(shipment.departure))
    prove every gauge in 0..departures.size {
      leaving.has(gauge) == departures[gauge].has(shipment.departure)
    }

    prove every gauge in leaving { shipment.gauges.has(gauge) }
    same_members_same_size(shipment.gauges, leaving)
  }

  prove every gauge, trips in departures {
    trips.size == shipments.sum(shipment => Int(trips.has(shipment.departure)))
  } by {
    timing.trips_are_spaced(plan.shop.gauges[gauge], trips, plan.shop, plan.policy)
    same_members_same_size(
      trips,
      shipments.map(shipment => shipment.departure).filter(each => trips.has(each)),
    )
  }

  sum_by_rows_or_columns(
    shipments,
    departures,
    (shipment, trips) => Int(trips.has(shipment.departure)),
    shipment => shipment.gauges.size,
    trips => trips.size,
  )
}

proof fn same_members_same_size<T: Exact>(first: [T], second: [T]) {
  require first.all_distinct(item => item) and second.all_distinct(item => item)
  require first.all(item => second.has(item)) and second.all(item => first.has(item))
  claim first.size == second.size

  pigeonhole(first, item => item, second)
  pigeonhole(second, item => item, first)
}
