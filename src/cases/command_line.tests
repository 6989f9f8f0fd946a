// The options, and what the command says when they're wrong.
import server/scenarios
import ./runner { pins, refusal, run_shop, start, terms, two_micrometers, usual }

fn output_with(option: Str) -> Text {
  run_shop(two_micrometers, pins, options: "{usual} {option}").stdout
}

test "each option reaches the plan" with scenarios {
  expect output_with("--gauge-charge 2.25").contains("2 shipments, costing 84.50\n")
  expect output_with("--rental-charge 1")
    .contains("1 shipment, costing 40.00\n7 rental days, costing 7.00\n")
  expect output_with("--rental-charge 1 --max-early 0").contains("2 shipments")
  expect output_with("--closed 2027-02-15 --closed 2027-02-16").contains("back 2027-02-17")
  expect output_with("--until 2028-03-01").contains("3 shipments")
  expect output_with("--status").contains("M-2    2027-02-08 to 2027-02-14  away\n")
}

test "a file that's missing or in the wrong place is refused" with scenarios {
  (operands, message) = each(
    ("x i.csv", "x: no such file or folder"),
    ("i.csv g.csv", "i.csv: line 1: the column due is missing"),
  )
  expect run_shop(two_micrometers, pins, options: terms, operands: operands) == refusal(message)
}

test "a negative charge or a turnaround of 0 is refused" with scenarios {
  options = each("{usual} --gauge-charge -1", "--turnaround 0 --shipment-charge 1")
  expect run_shop(two_micrometers, pins, options: options).exit_code == 2
}

test "--labs is refused with any option that gives a lab's terms" with scenarios {
  option = each("--turnaround 7", "--shipment-charge 40", "--gauge-charge 0")
  outcome = run_shop(two_micrometers, pins, options: "{start} --labs l.csv {option}")
  expect outcome == refusal(
    "--labs can't be used with --turnaround, --shipment-charge or --gauge-charge (see --help)"
  )
}

test "without --labs, the turnaround and the shipment charge are needed" with scenarios {
  expect run_shop(two_micrometers, pins, options: "--shipment-charge 40")
    == refusal("--turnaround is needed (see --help)")
  expect run_shop(two_micrometers, pins, options: "--turnaround 7")
    == refusal("--shipment-charge is needed (see --help)")
}

test "--help lists ship_on" with scenarios {
  outcome = run_shop(two_micrometers, pins, options: "--help", operands: "")
  expect outcome.stdout.contains("back, labs, ship_on]")
}
