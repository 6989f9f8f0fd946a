// Writes a plan out for the quality office.
import unicode
import ./calendar { Day, Period, date_of }
import ./plan { Plan, Shipment }
import ./roster { Assignment }
import ./shop { Capability, GaugeIndex, InspectionIndex, Lab, Measure, Money, Shop }
import ./spelling
import ./status { Status }

type Row = List<Text>

pub fn plan_text(plan: Plan) -> Text {
  shipments = plan.shipments()
  stints = unusual_stints(plan)
  summary(plan, shipments)
    + section("PACKING LISTS", shipments.map(shipment => packing_list(plan, shipment)).join("\n"))
    + section("STAND-INS", stand_in_table(plan, stints))
    + section("RENTALS", rental_table(plan, stints))
}

pub fn status_text(plan: Plan) -> Text {
  var rows = List<Row>()
  for index, gauge in plan.shop.gauges {
    for spell in plan.timeline(index) {
      rows.push([gauge.id, dates(spell.days), spell.status.name])
    }
  }

  section("GAUGE STATUS", columns(["Gauge", "Dates", "Status"], rows))
}

fn summary(plan: Plan, shipments: [Shipment]) -> Text {
  rental_days = plan.rental_days()
  var text = "Calibration plan for {dates(plan.policy.period)}\n"
  text += shipping_line(shipments.size, plan.shipping_charges())
  for index, lab in plan.shop.labs {
    id = lab_name(lab) else continue
    sent = shipments.filter(shipment => shipment.departure.lab == index)
    if sent.is_empty() { continue }
    text += "  {id}: " + shipping_line(sent.size, sent.sum(shipment => plan.charge_for(shipment)))
  }

  text += rental_days.with_noun("rental day", "rental days")
  if plan.policy.rental_charge is some(charge) { text += ", costing {charge * rental_days}" }
  text += "\n"

  past = plan.shop.inspections.count(inspection => inspection.days.last < plan.policy.period.first)
  if past > 0 {
    text += "{past.with_noun("earlier inspection", "earlier inspections")} left out\n"
  }

  text
}

// It's printed as a gauge's id is in a table, so that no character in it can break a line.
fn lab_name(lab: Lab) -> Text? {
  lab.id.map(id => Text(unicode.format_table([[id]], []).trim_suffix("\n")))
}

fn shipping_line(count: Size, charges: Money) -> Text {
  "{count.with_noun("shipment", "shipments")}, costing {charges}\n"
}

fn packing_list(plan: Plan, shipment: Shipment) -> Text {
  departure = shipment.departure
  var rows = List<Row>()
  for index in shipment.gauges {
    gauge = plan.shop.gauges[index]
    due = date_of(plan.due_before(index, departure))
    next_due = date_of(plan.due_after(index, departure))
    rows.push([gauge.id, describe(gauge.capability), "{due}", "{next_due}"])
  }

  to_lab = if lab_name(plan.shop.labs[departure.lab]) is some(id) { " to {id}" } else { "" }
  "Ship {date_of(departure.day)}{to_lab}, back {date_of(plan.shop.return_day(departure))}: "
    + "{rows.size.with_noun("gauge", "gauges")}, costing {plan.charge_for(shipment)}\n"
    + columns(["Gauge", "Description", "Due", "Next due"], rows)
}

// Consecutive days on which an inspection has the same stand-in or rental, for the same reason.
type Stint { days: Period, assignment: Assignment, reason: Text }

// In order of their first days.
fn unusual_stints(plan: Plan) -> List<Stint> {
  ids = plan.shop.inspections.map(inspection => spelling.standard(inspection.id))
  var stints = List<Stint>(), latest = Map<InspectionIndex, Size>()
  for offset, assignments in plan.rosters {
    day = plan.policy.period.first + offset
    for assignment in assignments {
      var reason = reason_for(plan, assignment, day) else continue
      if gauge_in_doubt(plan.shop, ids, assignments, assignment) is some(usual) {
        reason += "; replaces {plan.shop.gauges[usual].id}"
      }

      if latest.get(assignment.inspection) is some(at)
          and stints[at].days.last == day - 1
          and stints[at].assignment == assignment
          and stints[at].reason == reason {
        stints[at].days.last = day
      } else {
        latest[assignment.inspection] = stints.size
        stints.push(Stint { days: Period { first: day, last: day }, assignment, reason })
      }
    }
  }

  stints
}

// Returns none if the inspection has its usual gauge.
fn reason_for(plan: Plan, assignment: Assignment, day: Day) -> Text? {
  match assignment.source {
    :own(gauge) => stand_in_reason(plan, assignment.inspection, gauge, day)
    :rental => rental_reason(plan, assignment.inspection, day)
  }
}

fn stand_in_reason(plan: Plan, inspection: InspectionIndex, gauge: GaugeIndex, day: Day) -> Text? {
  usual = plan.shop.inspections[inspection].usual_gauge else return "no gauge was named"
  if usual == gauge { return none }

  id = plan.shop.gauges[usual].id
  if not plan.shop.suits(usual, inspection) { return "{id} is unsuitable" }
  "{id} is {obstacle(plan.status_on(usual, day))}"
}

fn rental_reason(plan: Plan, inspection: InspectionIndex, day: Day) -> Text {
  statuses = plan.shop.gauges_for(inspection).map(gauge => plan.status_on(gauge, day))
  if statuses.is_empty() { return "none owned" }

  var parts = List<Text>()
  for wanted in Status.all {
    count = statuses.count(found => found == wanted)
    if count > 0 { parts.push("{count} {obstacle(wanted)}") }
  }

  parts.join(", ")
}

// A rental's line has only an id and a need. If another row with the same ones keeps its usual
// gauge, nobody could tell which gauge to put down, so this returns the one that the rental
// replaces.
fn gauge_in_doubt(shop: Shop, ids: [Text], today: [Assignment], row: Assignment) -> GaugeIndex? {
  if row.source is not :rental { return none }

  renter = shop.inspections[row.inspection]
  has_twin = today.any(other => {
    twin = shop.inspections[other.inspection]
    other.source is :own(gauge)
      and twin.usual_gauge == gauge
      and renter.usual_gauge != gauge
      and ids[other.inspection] == ids[row.inspection]
      and twin.need == renter.need
  })

  if has_twin { renter.usual_gauge } else { none }
}

// Why an inspection didn't get a suitable gauge that has this status.
table obstacle(gauge_status: Status) -> Str {
  :ready   => "in use"
  :away    => "away"
  :overdue => "overdue"
}

fn stand_in_table(plan: Plan, stints: [Stint]) -> Text {
  var rows = List<Row>()
  for stint in stints {
    :own(gauge) = stint.assignment.source else continue
    inspection = plan.shop.inspections[stint.assignment.inspection]
    rows.push([
      dates(stint.days),
      inspection.id,
      describe(inspection.need),
      plan.shop.gauges[gauge].id,
      stint.reason,
    ])
  }

  columns(["Dates", "Inspection", "Needs", "Use", "Because"], rows)
}

fn rental_table(plan: Plan, stints: [Stint]) -> Text {
  var rows = List<Row>()
  for stint in stints {
    if stint.assignment.source is not :rental { continue }
    inspection = plan.shop.inspections[stint.assignment.inspection]
    rows.push([dates(stint.days), inspection.id, describe(inspection.need), stint.reason])
  }

  columns(["Dates", "Inspection", "Rent", "Suitable gauges"], rows)
}

fn section(title: Str, body: Str) -> Text {
  if body.is_empty() { "\n{title}\nNone.\n" } else { "\n{title}\n{body}" }
}

// Returns nothing, not even the header, if there are no rows.
fn columns(take header: Row, take rows: List<Row>) -> Text {
  if rows.is_empty() { return "" }
  rows.insert(0, header)
  unicode.format_table(rows, [])
}

fn dates(days: Period) -> Text {
  first = date_of(days.first)
  if days.first == days.last { "{first}" } else { "{first} to {date_of(days.last)}" }
}

fn describe(capability: Capability) -> Text {
  Capability { kind, unit, low, high, accuracy } = capability
  "{kind} {number(low)} to {number(high)} {unit} ±{number(accuracy)}"
}

fn number(measure: Measure) -> Text { measure.text().without_trailing_zeros() }
