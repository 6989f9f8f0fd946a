import ./fixtures { gauge_due, inspection_on, leaving, micrometer, shop_of, until }
import ./shop { Gauge, Inspection, Policy }

// A leaves on January 5 and again on the 19th. B is overdue on the 7th, and leaves on the 8th.
fn plan_with(take inspections: List<Inspection>) -> Plan {
  shop = shop_of(
    [Gauge { ..gauge_due(4), id: "A", interval: 13 }, Gauge { ..gauge_due(5), id: "B" }],
    inspections,
  )
  Plan(shop, Policy { ..until(18), rental_charge: 2.50 }, leaving([[4, 18], [7]]))
}

test "a report has its summary, packing lists, stand-ins and rentals" {
  plan = plan_with([inspection_on(0, 18, usual_gauge: 0), inspection_on(-3, -1)])
  expect plan_text(plan) == """
    Calibration plan for 1970-01-01 to 1970-01-19
    3 shipments, costing 135.00
    5 rental days, costing 12.50
    1 earlier inspection left out

    PACKING LISTS
    Ship 1970-01-05, back 1970-01-12: 1 gauge, costing 45.00
    Gauge  Description                   Due         Next due
    A      micrometer 0 to 25 mm ±0.002  1970-01-05  1970-01-18

    Ship 1970-01-08, back 1970-01-15: 1 gauge, costing 45.00
    Gauge  Description                   Due         Next due
    B      micrometer 0 to 25 mm ±0.002  1970-01-06  1971-01-08

    Ship 1970-01-19, back 1970-01-26: 1 gauge, costing 45.00
    Gauge  Description                   Due         Next due
    A      micrometer 0 to 25 mm ±0.002  1970-01-18  1970-02-01

    STAND-INS
    Dates                     Inspection  Needs                         Use  Because
    1970-01-05 to 1970-01-06  I           micrometer 0 to 25 mm ±0.002  B    A is away
    1970-01-19                I           micrometer 0 to 25 mm ±0.002  B    A is away

    RENTALS
    Dates                     Inspection  Rent                          Suitable gauges
    1970-01-07                I           micrometer 0 to 25 mm ±0.002  1 away, 1 overdue
    1970-01-08 to 1970-01-11  I           micrometer 0 to 25 mm ±0.002  2 away

    """
}

test "a stand-in or a rental has its reason when no gauge is away or overdue" {
  (rival, in_use) = each(("J", "1 in use"), ("I", "1 in use; replaces G"))
  shop = shop_of(
    [gauge_due(9, micrometer(0, 50)), gauge_due(9)],
    [
      inspection_on(0, 0, usual_gauge: 0),
      inspection_on(0, 0, micrometer(30, 40)),
      inspection_on(1, 2, micrometer(30, 40), usual_gauge: 1),
      Inspection { ..inspection_on(2, 2, micrometer(30, 40), usual_gauge: 0), id: rival },
      inspection_on(3, 3, micrometer(0, 100)),
    ],
  )
  plan = Plan(shop, until(3), [[], []])
  expect unusual_stints(plan).map(stint => stint.reason)
    == ["G is in use", "no gauge was named", "G is unsuitable", in_use, "none owned"]
}

test "a control character in a lab's id doesn't break the lines that name it" {
  var shop = shop_of([gauge_due(4)], [])
  shop.labs[0].id = each("A\nB", "A\u{1b}B", "A\tB\u{200e}")
  text = plan_text(Plan(shop, until(18), leaving([[4]])))
  expect text.contains("\n  A\u{fffd}B: 1 shipment,") and text.contains(" to A\u{fffd}B, back ")
}

test "the status table has a line for each spell of each gauge" {
  expect status_text(plan_with([])) == """

    GAUGE STATUS
    Gauge  Dates                     Status
    A      1970-01-01 to 1970-01-04  ready
    A      1970-01-05 to 1970-01-11  away
    A      1970-01-12 to 1970-01-18  ready
    A      1970-01-19                away
    B      1970-01-01 to 1970-01-06  ready
    B      1970-01-07                overdue
    B      1970-01-08 to 1970-01-14  away
    B      1970-01-15 to 1970-01-19  ready

    """
}

expect describe(micrometer(-10, 100, 1)) == "micrometer -10 to 100 mm ±1"
