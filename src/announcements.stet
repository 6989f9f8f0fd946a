// Refuses an announced shipping day that no plan could keep without breaking a rule. Moving it
// instead would print a day that the inspectors weren't told.
import ./calendar { Day }
import ./roster { Departures }
import ./shop { Gauge, Policy, Shop }
import ./timing

// Each holds the day that the announced one is on the wrong side of.
pub type Obstacle =
  | before_plan(Day)
  | before_back(Day)
  | too_early(Day)
  | too_late(Day)
  | not_a_shipping_day

pub data CannotKeep { line: Int, obstacle: Obstacle }

pub fn check(shop: Shop, policy: Policy) {
  claim succeeds == timing.can_keep_days(shop, policy)

  // Nothing is refused that some schedule could have kept.
  claim every departures: Departures {
    if timing.is_valid_schedule(shop, policy, departures) { succeeds }
  }

  for gauge in shop.gauges {
    if obstacle_for(gauge, shop, policy) is some(obstacle) {
      fail CannotKeep { line: gauge.line, obstacle }
    }
  }
}

fn obstacle_for(gauge: Gauge, shop: Shop, policy: Policy) -> Obstacle? {
  claim (result is none) == timing.can_keep_day(gauge, shop, policy)

  day = try gauge.ship_on
  period = policy.period
  if day < period.first { return :before_plan(period.first) }

  // The trip is left to a later plan, which will judge its day.
  in_shop_from = max(gauge.back else period.first, period.first)
  if day > period.last and (gauge.due >= period.last or in_shop_from > period.last) { return none }

  earliest = gauge.due - policy.max_early
  latest = calendar.next_shipping_day(max(in_shop_from, gauge.due + 1), shop.closed)
  if day < in_shop_from { return :before_back(in_shop_from) }
  if day < earliest { return :too_early(earliest) }
  if day > latest { return :too_late(latest) }
  if calendar.next_shipping_day(day, shop.closed) != day { return :not_a_shipping_day }
  none
}
