part of plan

// What these trips add to the shipment's charge.
spec fn share(shop: Shop, departure: Departure, trips: [Departure]) -> Int {
  if trips.has(departure) { aims.gauge_cents(shop, departure.lab) } else { 0 }
}

proof fn each_trip_is_packed_once(plan: Plan, shipments: [Shipment]) {
  spec shop = plan.shop
  spec departures = plan.departures

  require shipments.all_distinct(shipment => shipment.departure)
  require every shipment in shipments {
    shipment.gauges.all_distinct(gauge => gauge) and every gauge in shipment.gauges {
      gauge < departures.size and departures[gauge].has(shipment.departure)
    }
  }

  require every gauge, trips in departures {
    every trip in trips {
      any shipment in shipments { shipment.departure == trip and shipment.gauges.has(gauge) }
    }
  }

  claim shipments.sum(
    shipment => aims.gauge_cents(shop, shipment.departure.lab) * shipment.gauges.size
  ) == departures.sum(trips => trips.sum(trip => aims.gauge_cents(shop, trip.lab)))

  prove every shipment in shipments {
    shipment.gauges.size == departures.sum(trips => Int(trips.has(shipment.departure)))
  } by {
    leaving =
      range_list(0, departures.size).filter(gauge => departures[gauge].has(shipment.departure))
    prove every gauge in 0..departures.size {
      leaving.has(gauge) == departures[gauge].has(shipment.departure)
    }

    prove every gauge in leaving { shipment.gauges.has(gauge) }
    same_members_same_size(shipment.gauges, leaving)
  }

  prove every shipment in shipments {
    aims.gauge_cents(shop, shipment.departure.lab) * shipment.gauges.size
      == departures.sum(trips => share(shop, shipment.departure, trips))
  } by {
    sum_scaled(
      departures,
      aims.gauge_cents(shop, shipment.departure.lab),
      trips => Int(trips.has(shipment.departure)),
      trips => share(shop, shipment.departure, trips),
    )
  }

  prove every gauge, trips in departures {
    trips.sum(trip => aims.gauge_cents(shop, trip.lab))
      == shipments.sum(shipment => share(shop, shipment.departure, trips))
  } by {
    timing.trips_are_spaced(shop.gauges[gauge], trips, shop, plan.policy)
    listed = shipments.map(shipment => shipment.departure)
    prove trips.all_distinct(trip => trip) and listed.all_distinct(each => each)
    prove every trip in trips { listed.has(trip) }
    aims.same_members_same_sum(
      trips,
      listed.filter(each => trips.has(each)),
      trip => aims.gauge_cents(shop, trip.lab),
    )
    filter_sum(listed, each => trips.has(each), trip => aims.gauge_cents(shop, trip.lab))
  }

  sum_by_rows_or_columns(
    shipments,
    departures,
    (shipment, trips) => share(shop, shipment.departure, trips),
    shipment => aims.gauge_cents(shop, shipment.departure.lab) * shipment.gauges.size,
    trips => trips.sum(trip => aims.gauge_cents(shop, trip.lab)),
  )
}

proof fn same_members_same_size<T: Exact>(first: [T], second: [T]) {
  require first.all_distinct(item => item) and second.all_distinct(item => item)
  require first.all(item => second.has(item)) and second.all(item => first.has(item))
  claim first.size == second.size

  pigeonhole(first, item => item, second)
  pigeonhole(second, item => item, first)
}

proof fn is_left_alone(plan: Plan, gauge: GaugeIndex, trip: Departure) {
  require gauge < plan.departures.size and plan.departures[gauge].has(trip)
  claim plan.waits_for(gauge, trip)

  timing.trips_are_spaced(plan.shop.gauges[gauge], plan.departures[gauge], plan.shop, plan.policy)
}
