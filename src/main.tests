// The setup for the tests in command/, which run the real main on a simulated machine. Each file
// there has one subject.
import exec { Script }
import server/scenarios { CommandResult, move_clock, run_command }

with scenarios

pub const doe: [u8] = embed "../examples/doe.txt"
pub const doe_report: [u8] = embed "../test/doe.out"

pub type Clipboard = working | broken | missing

// Plays the scene on a machine that has this docket, at noon on January 7, 2027. What the command
// copies is the input of a stand-in for xclip, which a test reads with Exec.stdin_of.
pub fn with_docket(
  docket: [u8],
  name: Str = "docket",
  clipboard: Clipboard = :missing,
  settings: [Str] = [],
  scene: fn(),
) {
  display: List<Str> = if clipboard is :missing { [] } else { ["DISPLAY=:0"] }
  scenarios.run(
    main,
    autostart: false,
    settings: settings + display,
    files: [(name, docket)],
    () => {
      set_clock("2027-01-07T12:00:00Z")
      Exec.only_scripts = true
      Exec.register("xclip", Script {
        steps: [:read_to_end],
        code: if clipboard is :broken { 1 } else { 0 },
      })

      scene()
    },
  )
}

// A docket with an indictment and a first appearance on this day, and these lines from line 3 on.
pub fn started_on(day: Str, lines: [Str] = []) -> Text {
  "{day} indictment\n{day} first appearance\n" + lines.map(line => "{line}\n").join("")
}

pub fn run_without_copy(arguments: Str, has_terminal: Bool = false) -> CommandResult {
  run_command("{arguments} --no-copy", has_terminal: has_terminal)
}

pub fn set_clock(moment: Str) {
  move_clock((time.parse(moment) else panic("a bad time")) - Clock.now())
}

pub fn warnings_in(report: Str) -> List<Text> {
  (_, some(rest)) = report.cut_text("\nWarnings\n") else return []
  rest.cut_text("\n\n").0.lines().map(line => "{line.trim()}")
}

// Expects this report and nothing else.
pub fn expect_report(docket: Str, options: Str, report: Str) {
  with_docket(docket, () => {
    expect run_without_copy("docket {options}") == CommandResult { stdout: report }
  })
}
