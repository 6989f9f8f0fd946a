// Refuses an announced shipping day that no plan could keep without breaking a rule. Moving it
// instead would print a day that the inspectors weren't told.
import ./calendar { Day }
import ./roster { Departures }
import ./shop { Gauge, Policy, Shop }
import ./timing
import ./trip_rules

// Each holds the day that the announced one is on the wrong side of.
pub type Obstacle =
  | before_plan(Day)
  | before_back(Day)
  | too_early(Day)
  | too_late(Day)
  | not_a_shipping_day

pub data CannotKeep { line: Int, obstacle: Obstacle }

pub fn check(shop: Shop, policy: Policy) {
  claim succeeds == timing.can_keep_days(shop, policy)

  // Nothing is refused that some schedule could have kept.
  claim every departures: Departures {
    if timing.is_valid_schedule(shop, policy, departures) { succeeds }
  }

  for gauge in shop.gauges {
    if obstacle_for(gauge, shop, policy) is some(obstacle) {
      fail CannotKeep { line: gauge.line, obstacle }
    }
  }
}

fn obstacle_for(gauge: Gauge, shop: Shop, policy: Policy) -> Obstacle? {
  claim (result is none) == timing.can_keep_day(gauge, shop, policy)

  day = try gauge.ship_on
  if day < policy.period.first { return :before_plan(policy.period.first) }

  // If there's no window, the trip is left to a later plan, which will judge its day.
  window = try trip_rules.unannounced_window(gauge, none, shop, policy)
  if day < window.in_shop_from { return :before_back(window.in_shop_from) }
  if day < window.days.first { return :too_early(window.days.first) }
  if day > window.days.last { return :too_late(window.days.last) }
  if not calendar.ships_on(day, shop.closed) { return :not_a_shipping_day }
  none
}
