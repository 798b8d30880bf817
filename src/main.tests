// Runs the real main on a simulated machine, for the tests in command/, which has a file for each
// subject.
import server/scenarios { CommandResult, run_command }
import ./samples { Sample, small }

pub fn with_tool(scene: fn()) {
  scenarios.run(main, autostart: false, files: [("pond.json", small.text)], scene)
}

// Runs the command with this pond as its standard input.
pub fn run_on(sample: Sample, options: Str = "") -> CommandResult {
  run_command("- {options}", input: sample.text)
}

pub fn refusal(message: Str) -> CommandResult {
  CommandResult { exit_code: 2, stderr: "carp-pond: {message}\n" }
}

pub fn rejection(lines: [Str]) -> CommandResult {
  CommandResult {
    exit_code: 1,
    stdout: "This mix is rejected.\n" + lines.map(line => "- {line}\n").join(""),
  }
}

// Several plans for the scavenged pond have 16 batches of each species. Their reports all begin and
// end with these.
pub const order_16_16 = """
  Young fish to buy  batches  fish  kg now  kg at harvest
  grass carp              16   800   200.0          800.0
  mud carp                16  1600    80.0          320.0
  total                   32  2400   280.0         1120.0

  Expected harvest: 1120.0 kg after 200 days
  """

pub const tables_16_16 = """
  Food, kg a day  supplied   eaten  spare
  grass             100.00  100.00   0.00
  detritus           38.56   32.00   6.56
  Put in only the feed that's eaten: the oxygen below doesn't allow for spare feed rotting.

  Balance, kg a day  produces  eaten  harvested  dies  droppings  biomass, kg
  grass carp             4.00   0.00       3.20  0.80      60.00       1000.0
  mud carp               1.60   0.00       1.28  0.32      16.00        400.0
  Of the dead matter and droppings, 38.56 kg a day is recycled as detritus.

  Oxygen on the last night  mg/L
  at dusk                   9.00
  used by living groups     1.65
  used by the mud           0.50
  used by rotting detritus  0.05
  the aerator can add       0.00
  at dawn                   6.79
  the farmer's limit        4.00

  With early losses of grass carp: 0.16 kg a day of detritus is spare.
  """
