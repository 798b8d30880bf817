import cli
import io
import json
import system
import ./food_web { NoBalance }
import ./location
import ./pond { Count, Mistake, Pond }
import ./report
import ./stocking { Aim }
import ./verdict { Judge }

// Chooses the mix of carp that yields most, for the pond that a JSON file describes.
data Options {
  file: cli.FileOrDash,  // the pond's figures, or - for standard input
  mix: Text?,            // judge this mix instead: batches of each species in order, such as 4,10,0
  profit: Bool,          // choose the mix with the most profit, and not the largest harvest
}

Options is cli.Cli { file as "POND", mix as "--try BATCHES" }

table Exit    | code: u8 {
  allowed     | 0
  rejected    | 1
  bad_input   | 2
  output_lost | 3
}

data Answer { text: Text, exit: Exit }
data BadMix { species_count: Size }
data NoPrices {}

fn parse_mix(text: Str, species_count: Size) -> List<Int> {
  mix = text.split(',').map(part => {
    batches = part.trim().to_int() else fail BadMix { species_count }
    Int(Count.of(batches) else fail BadMix { species_count })
  })

  if mix.size != species_count { fail BadMix { species_count } }
  mix
}

fn judge(pond: Pond, mix_text: Str) -> Answer {
  mix = parse_mix(mix_text, pond.carp.size)
  found = Judge(pond).verdict(mix)
  exit: Exit = if found.is_allowed() { :allowed } else { :rejected }
  Answer { text: report.trial(pond, found), exit }
}

fn choose(pond: Pond, aim: Aim) -> Answer {
  best = stocking.plan(pond, aim)
    else return Answer { text: report.no_plan(pond, stocking.impasse(pond)), exit: :rejected }

  Answer { text: report.plan(pond, best), exit: if best.has_fish() { :allowed } else { :rejected } }
}

fn run(pond: Pond, options: Options) -> Answer {
  if options.profit and pond.money is none { fail NoPrices {} }
  if options.mix is some(text) { return judge(pond, text) }
  choose(pond, if options.profit { :profit } else { :harvest })
}

fn complain(exit: Exit, message: Str) -> u8 {
  io.report(exit.code, "carp-pond: {system.unquoted_line(message)}")
}

fn print(answer: Answer) -> u8 {
  io.write_stdout(answer.text) catch e { return complain(:output_lost, "output was lost: {e}") }
  answer.exit.code
}

fn main() -> u8 {
  options = cli.read<Options>("carp-pond", prints_help: false) catch e {
    if e.reason is not :help { return cli.report(e) }
    return print(Answer { text: e.help.map(line => "{line}\n").join(""), exit: :allowed })
  }

  source = io.reader_or_stdin(options.file.path()).read_all() catch e {
    return complain(:bad_input, "{e}")
  }

  answer = run(pond.read(source), options) catch e {
    return complain(:bad_input, match e {
      json.Error(error) => location.describe(error, source)
      Mistake(mistake) => mistake.message()
      NoBalance(found) =>
        "{found.group}: no steady balance, as a loop in the diets eats all that it grows"
      BadMix(bad) => "--try needs a count of batches for each of the {bad.species_count} species"
      NoPrices(_) => "--profit needs prices, but the file has no \"money\""
    })
  }

  print(answer)
}
