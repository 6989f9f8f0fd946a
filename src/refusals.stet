// Why there's no plan. This has the words for whatever the planner can't do with a shop.
import cli
import ./announcements { Obstacle }
import ./calendar { date_of }
import ./shop { Gauge }

pub data Refusal { message: Text }

pub fn place(file: cli.File, line: Int) -> Text { "{file.text()}: line {line}" }

pub fn on_line(file: cli.File, line: Int, reason: Str) -> Refusal {
  Refusal { message: "{place(file, line)}: {reason}" }
}

// A row can have this fault as it's typed, or only once the plan has moved its `back`.
pub const due_before_back = "due is before back: give the due date of the new calibration"
pub const due_before_moved_back = "{due_before_back} (back moves to the next shipping day)"

pub fn cannot_keep_ship_on(obstacle: Obstacle) -> Text {
  match obstacle {
    :before_plan(day) => "ship_on is before the plan's first day, {date_of(day)}"
    :before_back(day) => "ship_on is before the gauge is back, on {date_of(day)}"
    :too_early(day) => "ship_on is before {date_of(day)}, the earliest that --max-early allows"
    :too_late(day) =>
      "ship_on is after {date_of(day)}, the first shipping day on which the gauge is overdue"
    :not_a_shipping_day => "ship_on is at a weekend or on a closed day"
  }
}

pub fn no_way_for(gauge: Gauge) -> Text {
  "a {gauge.interval}-day calibration would run out before gauge {gauge.id} is back from one of "
    + "its trips, whichever allowed days and labs are chosen"
    + if gauge.ship_on is none { "" } else { " to go with its ship_on" }
}
