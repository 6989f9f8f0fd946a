// The command: its steps, and its exit codes.
import cli
import io
import system
import ./calendar
import ./input
import ./options { Options }
import ./plan_dates
import ./planner
import ./refusals { Refusal }
import ./report
import ./shop { Policy }

fn run(options: Options) -> Text {
  shop = input.read_shop(options)
  period = plan_dates.choose(options, shop)
  policy = Policy { period, max_early: options.max_early, rental_charge: options.rental_charge }
  plan = planner.make_plan(shop, policy, options.gauges)
  text = report.plan_text(plan)
  if options.status { text + report.status_text(plan) } else { text }
}

fn report_error(exit_code: u8, message: Str) -> u8 {
  io.report(exit_code, "gauge-rotation: {system.unquoted_line(message)}")
}

fn main() -> u8 {
  options = cli.read<Options>("gauge-rotation") catch e { return cli.report(e) }
  text = run(options) catch e {
    return match e {
      Refusal(refusal) => report_error(2, refusal.message)
      calendar.OutsideCalendar(_) => report_error(2, "the plan has a date after the year 9999")
    }
  }

  io.write_stdout(text) catch e {
    return report_error(3, "the output is incomplete: {e.text()}")
  }

  0
}
