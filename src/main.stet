// The command line. No other module reads or writes anything.
import cli
import io
import system
import ./choice
import ./compare_report
import ./comparison
import ./grid
import ./rank_report
import ./ranking
import ./scenario { Scenario }
import ./session
import ./timeline
import ./units
import ./value_path

// Tries price bands and trading pauses on invented traders, through a sudden sale.
type Command =
  | example                                     // print a scenario to start from
  | compare(scenario: cli.FileOrDash, Compare)  // compare a scenario's rules
  | rank(scenario: cli.FileOrDash, Rank)        // rank rules by what they cost, and pick one
  | replay(scenario: cli.FileOrDash, Replay)    // print one run, tick by tick, as CSV

data Compare {
  seed: Int?,                // use this seed in place of the scenario's
  runs: scenario.RunCount?,  // use this number of runs in place of the scenario's
}

data Rank {
  bands: grid.Bands?,           // also try each of these bands, in percent, such as 1,2.5
  pauses: grid.Pauses?,         // with each of these pauses, in ticks, such as 5,40
  window: units.Ticks?,         // make those bands follow the average price of this many ticks
  max_paused: choice.Limit?,    // the most ticks that the pick may pause for, on average
  max_needless: choice.Limit?,  // the same, on a quiet day
  seed: Int?,                   // use this seed in place of the scenario's
  runs: scenario.RunCount?,     // use this number of runs in place of the scenario's
}
  where bands is none or pauses is not none, "--bands needs --pauses",
    pauses is none or bands is not none, "--pauses needs --bands",
    window is none or bands is not none, "--window needs --bands and --pauses"

data Replay {
  rule: Text = scenario.baseline_name,  // the name of the rule
  seed: Int?,                           // use this seed in place of the scenario's
  run: scenario.RunCount = 1,           // which of that seed's runs
}

Command is cli.Cli
Rank is cli.Cli { bands as "--bands LIST", pauses as "--pauses LIST" }
Replay is cli.Cli { rule as "--rule NAME" }

fn load(file: cli.FileOrDash, seed: Int?, runs: scenario.RunCount? = none) -> Scenario {
  bytes = io.reader_or_stdin(file.path()).read_all()
  text = bytes.utf8() else fail scenario.Invalid { message: "it isn't UTF-8" }
  written = scenario.parse(text)
  Scenario { ..written, seed: seed else written.seed, runs: runs else written.runs }
}

fn output_of(command: Command) -> Text {
  match command {
    :example => scenario.example
    :compare(file, options) => {
      chosen = load(file, options.seed, options.runs)
      found = comparison.compare(chosen)
      compare_report.render(chosen, found, found.verdicts())
    }
    :rank(file, options) => {
      var chosen = load(file, options.seed, options.runs)
      if options.bands is some(bands) and options.pauses is some(pauses) {
        chosen.rules = grid.candidates(chosen.rules, bands, pauses, options.window)
      }

      limits = choice.Limits { paused: options.max_paused, needless: options.max_needless }
      rank_report.render(chosen, ranking.rank(chosen, limits))
    }
    :replay(file, options) => {
      chosen = load(file, options.seed)
      timeline.render(session.play(chosen, chosen.rule_named(options.rule), options.run))
    }
  }
}

fn report_error(exit_code: u8, message: Str) -> u8 {
  io.report(exit_code, "pausebench: {system.unquoted_line(message)}")
}

fn main() -> u8 {
  command = cli.read<Command>("pausebench") catch e { return cli.report(e) }
  output = output_of(command) catch e {
    return match e {
      scenario.Invalid(invalid) => report_error(1, "bad scenario: {invalid.message}")
      value_path.FairValueOutOfRange(when) =>
        report_error(1, "the fair value left the range of prices at tick {when.tick}")
      scenario.NoSuchRule(rule) => report_error(2, "no rule is named \"{rule.name}\"")
      io.Error(reason) => report_error(2, "{reason}")
    }
  }

  io.with_stdout(add => add(output)) catch e { return report_error(3, "output was lost: {e}") }
  0
}
