// The tests in this folder run the whole command, by `run_shop`. Each file has one subject.
import server/scenarios { CommandResult }
import ../main

pub const start = "--from 2027-01-11"  // a Monday
pub const terms = "--turnaround 7 --shipment-charge 40"
pub const usual = "{start} {terms}"

pub const no_inspections = "id,date,last_date,kind,unit,min,max,accuracy,gauge\n"

// Runs the real main on a new simulated machine, whose files are g.csv, i.csv and l.csv. The labs
// are read only if the options have `--labs l.csv`.
pub fn run_shop(
  gauges: Str,
  inspections: Str = no_inspections,
  labs: Str = "",
  options: Str = usual,
  operands: Str = "g.csv i.csv",
  environment: Str = "",
) -> CommandResult {
  files: [(Str, [u8])] = [("g.csv", gauges), ("i.csv", inspections), ("l.csv", labs)]
  var outcome = CommandResult {}
  scenarios.run(main.main, autostart: false, files: files, () => {
    outcome = scenarios.run_command("{environment} {operands} {options}")
  })

  outcome
}

pub fn printed(plan: Str) -> CommandResult { CommandResult { stdout: plan } }

pub fn refusal(message: Str) -> CommandResult {
  CommandResult { exit_code: 2, stderr: "gauge-rotation: {message}\n" }
}

// A sample shop, whose inspection needs one of its two gauges on every day.
pub const two_micrometers = """
  id,kind,unit,min,max,accuracy,due
  M-1,micrometer,mm,0,25,0.002,2027-02-01
  M-2,micrometer,mm,0,50,0.002,2027-02-08
  """

pub const pins = """
  id,date,last_date,kind,unit,min,max,accuracy,gauge
  Pins,2027-01-11,2027-02-26,micrometer,mm,5,20,0.005,M-1
  """
