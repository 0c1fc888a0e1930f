// territories ACCOUNTS TEAM
//
// This is the only module that uses files or prints.
import cli
import io
import system
import ./input { InvalidInput }
import ./planner { MoveCost, Percent, Planner }
import ./report
import ./study

// Divides accounts among salespeople, and shows what each extra bit of fairness costs.
data Options {
  accounts: cli.File,          // CSV: id, latitude, longitude, hours, language, owner, locked
  team: cli.File,              // CSV: id, latitude, longitude, capacity, languages
  bands: List<Percent>,        // keep loads this near their fair shares (default 100, 20, 10 and 2)
  move_costs: List<MoveCost>,  // count moving an account as this much extra distance
}

Options is cli.Cli {
  accounts as "ACCOUNTS",
  team as "TEAM",
  bands as "--within PERCENT",
  move_costs as "--move-cost KM"
}

table Trouble   | exit_code: u8 {
  invalid_input | 1
  cannot_start  | 2
  lost_output   | 3
}

type Failure { trouble: Trouble, message: Text }

fn load<T: Owned>(file: cli.File, parse: fn(Str) -> T fails InvalidInput) -> T {
  text = io.read_text(file.path()) catch e {
    trouble: Trouble = if e.reason is :not_utf8 { :invalid_input } else { :cannot_start }
    fail Failure { trouble, message: "{e}" }
  }

  parse(text) catch e {
    fail Failure { trouble: :invalid_input, message: "{file.path()}: {e.message}" }
  }
}

fn run(options: Options) {
  team = load(options.team, text => input.read_team(text))
  accounts = load(options.accounts, text => input.read_accounts(text, team))
  planner = Planner(team, accounts)
  goals = study.choose_goals(planner, options.bands, options.move_costs)
  entries = study.run(planner, goals)
  io.with_stdout(add => add(report.overview(planner, entries))) catch e {
    fail Failure { trouble: :lost_output, message: "the output is incomplete: {e}" }
  }
}

fn main() -> u8 {
  options = cli.read<Options>("territories") catch e { return cli.report(e) }
  run(options) catch failure {
    message = system.unquoted_line(failure.message)
    return io.report(failure.trouble.exit_code, "territories: {message}")
  }

  0
}
