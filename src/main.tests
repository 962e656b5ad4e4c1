// These tests run the real main on a simulated machine, for its command line and its exit codes.
// Those in src/end_to_end/ run it too, for what it makes of the files.
import server/scenarios { CommandResult, run_command, start_command, write_file }
import ./csv_files { five_stalls, six_vendors }
import ./end_to_end/expected { mistake, unsold_warning }

with scenarios

// Runs the command once, on a machine that has just these three files.
pub fn run_on(stalls: Str, vendors: Str, competing: Str = "") -> CommandResult {
  var run = CommandResult {}
  files: List<(Str, [u8])> = [
    ("stalls.csv", stalls),
    ("vendors.csv", vendors),
    ("competing.csv", competing),
  ]
  scenarios.run(main, autostart: false, files: files, () => {
    run = run_command("stalls.csv vendors.csv competing.csv")
  })

  run
}

const readme: [u8] = embed "../README.md"
const example_stalls: [u8] = embed "../example/stalls.csv"
const example_vendors: [u8] = embed "../example/vendors.csv"
const example_competing: [u8] = embed "../example/competing.csv"

test "the README shows the example's files, and what they print" {
  files = [example_stalls, example_vendors, example_competing].map(bytes => bytes.utf8_lossy())
  run = run_on(files[0], files[1], files[2])
  expect run.exit_code == 0 and run.stderr == ""
  for text in files + [run.stdout] { expect readme.contains("```\n{text}```\n") }
}

// A machine with a good market in the files s, v and c.
fn with_tool(scene: fn()) {
  scenarios.run(
    main,
    autostart: false,
    files: [("s", five_stalls), ("v", six_vendors), ("c", "coffee,tea\n")],
    scene,
  )
}

test "a mistake names its file and line, and prints no layout" {
  with_tool(() => {
    write_file("v", "{six_vendors}\nGus,pies,3,no,no,1,Z\n")
    expect run_command("s v c") == mistake(`v:8: prefers lists "Z", but there's no such stall`)
  })
}

test "warns of a competing product that nobody sells, and carries on" {
  with_tool(() => {
    write_file("c", "Cofee,tea\ncofee,jam\n")
    run = run_command("s v c")
    expect run.stderr == unsold_warning("cofee", file: "c")
    expect run.exit_code == 0 and run.stdout.starts_with("STALL ASSIGNMENT")
  })
}

test "a missing file or operand exits with 2" {
  missing = each("x", "competing.csv")
  with_tool(() => {
    expect run_command("s v {missing}")
      == CommandResult { exit_code: 2, stderr: "stalls: \"{missing}\": no such file or folder\n" }
    expect run_command("s v").exit_code == 2
    expect run_command("--help").stdout.contains("usage")
  })
}

test "a reader that goes away ends the tool with 141" {
  with_tool(() => {
    process = start_command("s v c")
    process.close_output()
    expect process.wait_for_exit(1m) == 141
  })
}
