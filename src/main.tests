// Runs the real main on a simulated machine. The tests of each subject import this runner, and the
// files that more than one of them uses.
import server/scenarios { CommandResult, run_command, write_file }

// On the equator, a degree is 111.2 km.
pub const team_csv = """
  id,latitude,longitude,capacity,languages
  ann,0,0,100,en
  bo,0,1,100,en;fr
  """

pub const accounts_csv = """
  id,latitude,longitude,hours,language,owner,locked
  a,0,0.1,10,en,ann,
  b,0,0.2,10,,zed,
  c,0,0.3,10,en,ann,
  d,0,0.4,10,en,ann,yes
  e,0,0.5,7,eu,bo,
  f,0,0.5,8,fr,ann,yes
  """

pub const account_header = "id,latitude,longitude,hours,language,owner,locked\n"
pub const team_header = "id,latitude,longitude,capacity,languages\n"

// Runs the scene on a machine whose files `team` and `accounts` start as those above.
pub fn with_tool(scene: fn()) {
  scenarios.run(
    main,
    autostart: false,
    files: [("team", team_csv), ("accounts", accounts_csv)],
    scene,
  )
}

// Writes the two files, each as a header and these rows, and runs the command on them.
pub fn run_on(
  accounts: Str,
  team: Str,
  options: Str,
  headers: (Str, Str) = (account_header, team_header),
) -> CommandResult {
  write_file("accounts", headers.0 + accounts)
  write_file("team", headers.1 + team)
  run_command("accounts team {options}")
}

// Ann has overtime, and only bob shares her language.
pub const busy_accounts = """
  a1,50.6,4.0,120,fr,ann,yes
  a2,49.3,2.8,110,fr,ann,
  a3,48.8,2.2,220,fr,ann,
  a4,51.0,4.5,140,fr,bob,
  a5,50.2,8.5,90,de,bob,
  a6,50.0,8.6,240,de,cy,
  """

pub const busy_team = """
  ann,48.9,2.3,400,fr
  bob,50.9,4.4,400,fr;de
  cy,50.1,8.7,400,de
  """

// Ann has 540 h and bob 300 h.
pub const lopsided_accounts = """
  a1,48.8,2.2,300,,ann,
  a2,49.5,3.0,120,,ann,
  a3,50.8,4.3,45,,ann,
  a4,50.5,4.0,40,,ann,
  a5,50.3,3.9,35,,ann,
  a6,51.0,4.5,300,,bob,
  """

pub const distant_pair = "ann,47,5,1600,\nbob,53,9,1600,"

test "each kind of mistake has its message and exit code" with scenarios {
  with_tool(() => {
    expect run_command("team team")
      == CommandResult { exit_code: 1, stderr: "territories: team: there's no hours column\n" }
    expect run_command("x team")
      == CommandResult { exit_code: 2, stderr: "territories: \"x\": no such file or folder\n" }
    for option in ["--within 101", "--within NaN", "--move-cost -1"] {
      refused = run_command("accounts team {option}")
      expect refused.exit_code == 2 and refused.stdout == ""
    }
  })
}
