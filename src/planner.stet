// Takes a shop as it was read, and gives its plan or the reason that there's none.
import cli
import ./aims
import ./announcements
import ./plan { Plan }
import ./refusals
import ./rotation
import ./shop { Policy, Shop, has_returns_moved, is_awaited }

// `gauges_file` is only for naming in a refusal.
pub fn make_plan(take shop: Shop, policy: Policy, gauges_file: cli.File) -> Plan {
  proved require policy.period.last - policy.period.first <= 3_660
  spec given = old shop

  // Nobody is told to use or to pack a gauge that can't have arrived.
  claim if succeeds {
    first = result.policy.period.first
    every offset, assignments in result.rosters {
      every assignment in assignments {
        if assignment.source is :own(gauge) {
          not is_awaited(given.gauges[gauge], given.closed, first, first + offset)
        }
      }
    }
  }

  claim if succeeds {
    first = result.policy.period.first
    every gauge, trips in result.departures {
      every trip in trips {
        not is_awaited(given.gauges[gauge], given.closed, first, trip.day)
      }
    }
  }

  // No gauge is kept away any longer than that, and nothing else differs from the files.
  claim if succeeds {
    has_returns_moved(result.shop, given, result.policy.period.first)
  }

  // There's no plan if an announced day has passed, and any other is the day of the first trip.
  claim if succeeds {
    every gauge, record in given.gauges {
      if record.ship_on is some(day) {
        day >= result.policy.period.first and match result.departures[gauge].first() {
          some(trip) => trip.day == day
          none => day > result.policy.period.last
        }
      }
    }
  }

  // No other lab would be better for any one trip, or any one shipment.
  claim if succeeds {
    aims.has_best_labs(result.shop, result.policy, result.departures)
  }

  shop.move_returns(policy.period.first) catch e {
    fail refusals.on_line(gauges_file, e.line, refusals.due_before_moved_back)
  }

  announcements.check(shop, policy) catch e {
    fail refusals.on_line(gauges_file, e.line, refusals.cannot_keep_ship_on(e.obstacle))
  }

  departures = rotation.choose_departures(shop, policy) catch e {
    fail refusals.on_line(gauges_file, e.gauge.line, refusals.no_way_for(e.gauge))
  }

  Plan(shop, policy, departures)
}
