// territories ACCOUNTS TEAM
//
// This is the only module that uses files or prints.
import cli
import io
import system
import ./goals { choose_goals }
import ./input { GivenHours, InvalidInput }
import ./key_accounts
import ./moves
import ./names { Names }
import ./planner { MoveCost, Percent, Planner }
import ./report
import ./sheet { Sheet }
import ./study

type PlanNumber = Int where it >= 1, "must be at least 1"
type MoveCount = Int where it >= 0, "must be 0 or more"

// Divides accounts among salespeople, and shows what each extra bit of fairness costs.
data Options {
  accounts: cli.File,          // CSV: id, latitude, longitude, hours, language, owner, locked
  team: cli.File,              // CSV: id, latitude, longitude, capacity, languages
  bands: List<Percent>,        // keep loads this near their fair shares (default 100, 20, 10 and 2)
  move_costs: List<MoveCost>,  // count moving an account as this much extra distance
  max_moves: MoveCount?,       // move no more accounts than this in any plan
  key_hours: GivenHours?,      // leave accounts with at least this many hours with their owners
  shown: List<PlanNumber>,     // also print this plan person by person
  listed: List<PlanNumber>,    // also list this plan's moves, with a reason for each
  out: cli.File?,              // save each account's owner in every plan, as CSV
}

Options is cli.Cli {
  accounts as "ACCOUNTS",
  team as "TEAM",
  bands as "--within PERCENT",
  move_costs as "--move-cost KM",
  max_moves as "--max-moves N",
  key_hours as "--key-hours HOURS",
  shown as "--show PLAN",
  listed as "--moves PLAN",
  out as "--out FILE"
}

table Trouble   | exit_code: u8 {
  invalid_input | 1
  cannot_start  | 2
  lost_output   | 3
}

type Failure { trouble: Trouble, message: Text }

fn load<T: Owned>(file: cli.File, parse: fn(Str) -> T fails InvalidInput) -> T {
  text = io.read_text(file.path()) catch e {
    trouble: Trouble = if e.reason is :not_utf8 { :invalid_input } else { :cannot_start }
    fail Failure { trouble, message: "{e}" }
  }

  parse(text) catch e {
    fail Failure { trouble: :invalid_input, message: "{file.path()}: {e.message}" }
  }
}

fn refuse_to_overwrite(out: cli.File, source: cli.File) {
  is_same = io.is_same_file(out.path(), source.path()) catch e {
    fail Failure { trouble: :cannot_start, message: "{e}" }
  }

  if is_same {
    fail Failure { trouble: :cannot_start, message: "--out would overwrite an input" }
  }
}

fn check_plan_numbers(option: Str, numbers: [PlanNumber], plan_count: Size) {
  if numbers.any(number => number > plan_count) {
    fail Failure { trouble: :cannot_start, message: "{option} must be from 1 to {plan_count}" }
  }
}

fn check_limit(planner: Planner) {
  limit = planner.limit else return
  forced = moves.count_forced(planner.team, planner.accounts)
  if forced > limit {
    fail Failure {
      trouble: :cannot_start,
      message: "--max-moves must be at least {forced}, since that many moves are forced",
    }
  }
}

fn write(out: Path?, fill: fn(fn([u8]) fails io.Error) fails io.Error) {
  io.save_or_print(out, fill) catch e {
    fail Failure { trouble: :lost_output, message: "can't write the output: {e}" }
  }
}

fn run(options: Options) {
  if options.out is some(out) {
    refuse_to_overwrite(out, options.accounts)
    refuse_to_overwrite(out, options.team)
  }

  var names = Names()
  team = load(options.team, text => input.read_team(text, edit names))
  var accounts = load(options.accounts, text => input.read_accounts(text, team, edit names))
  if options.key_hours is some(hours) { key_accounts.mark(edit accounts, hours.work()) }
  planner = Planner(team, accounts, options.max_moves)
  goals = choose_goals(planner, options.bands, options.move_costs)
  check_plan_numbers("--show", options.shown, goals.size)
  check_plan_numbers("--moves", options.listed, goals.size)
  check_limit(planner)

  rows = study.run(planner, goals)
  if options.out is some(out) {
    write(out.path(), add => Sheet(planner, names, rows).write(add))
  }

  var text = report.overview(planner, names, rows, has_key_line: options.key_hours is not none)
  for number in options.shown {
    text.add("\n{report.territories(planner, rows[number - 1])}")
  }

  for number in options.listed {
    text.add("\n{report.move_list(planner, names, rows[number - 1])}")
  }

  write(none, add => add(text))
}

fn main() -> u8 {
  options = cli.read<Options>("territories") catch e { return cli.report(e) }
  run(options) catch failure {
    message = system.unquoted_line(failure.message)
    return io.report(failure.trouble.exit_code, "territories: {message}")
  }

  0
}
