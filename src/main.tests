// These tests run the real main on a simulated machine.
import server/scenarios { CommandResult, run_command, start_command, write_file }
import ./audit
import ./csv_files { five_stalls, six_vendors, stall_file, vendor_file }
import ./end_to_end/expected { unsold_warning }
import ./model
import ./samples { owed, placed, sample_markets }
import ./spelling

fn with_tool(scene: fn()) {
  scenarios.run(
    main,
    autostart: false,
    files: [("s", five_stalls), ("v", six_vendors), ("c", "coffee,tea\n")],
    scene,
  )
}

// Runs the command once, on a machine that has just these three files.
pub fn run_on(stalls: Str, vendors: Str, competing: Str = "") -> CommandResult {
  var run = CommandResult {}
  files: List<(Str, [u8])> = [
    ("stalls.csv", stalls),
    ("vendors.csv", vendors),
    ("competing.csv", competing),
  ]
  scenarios.run(main, autostart: false, files: files, () => {
    run = run_command("stalls.csv vendors.csv competing.csv")
  })

  run
}

test "prints the assignment, the missed choices and the waiting list" with scenarios {
  layout = """
    STALL ASSIGNMENT (4 of 6 placed)
    Stall  Vendor   Sells   Got
    A      Al       coffee  choice 2
    B      (empty)
    C      Cy       tea     choice 4
    D      Bo       rugs    no preference
    E      Ed       jam     choice 1

    MISSED FIRST CHOICES
    Al has A
      Choice 1: E is too narrow and has no power.
    Cy has C
      Choice 1: A went to Al (more senior).
      Choice 2: B is next to a competitor, Al (more senior).
      Choice 3: D would cost Bo (equally senior, but listed earlier) a place or a choice.

    WAITING LIST
    1. Di
      Every stall with a frontage of 3 is taken (A, C and D) or next to a competitor (B).
      Making room would cost Al, Bo or Cy (more senior) a place or a choice.
    2. Fay
      No stall has a frontage of 4.5 and water.
    """
  with_tool(() => {
    expect run_command("s v c") == CommandResult { stdout: "{layout}\n" }
  })
}

test "the command prints the README's layout of what the files say, with true reasons"
    with scenarios {
  with_tool(() => {
    for seed, market in sample_markets(100) {
      files = spelling.files_of(market, seed)
      write_file("s", files.stalls)
      write_file("v", files.vendors)
      write_file("c", files.competing)
      run = run_command("s v c")
      expect run.exit_code == 0 and not run.stdout.contains("its limit")
      layout = audit.check_report(market, run.stdout)
      expect owed(market, layout, placed(layout)) == model.expected_grants(market)
    }
  })
}

test "says who a stall was saved for" with scenarios {
  with_tool(() => {
    write_file("s", "stall,frontage,power,water,neighbors\nA,3,y,,\nB,3,y,y,\nC,3,,,\n")
    write_file(
      "v",
      """
        vendor,sells,frontage,power,water,seniority,prefers
        Al,jam,3,,,3,A
        Bo,fish,3,,y,2,
        Cy,pies,3,y,,1,
        """,
    )
    expect run_command("s v c").stdout.contains(
      "Choice 1: A would strand Cy (needs power) or Bo (outranks a vendor who needs power).\n"
    )
  })
}

test "a mistake names its file and line, and prints no layout" with scenarios {
  with_tool(() => {
    write_file("v", "{six_vendors}\nGus,pies,3,no,no,1,Z\n")
    expect run_command("s v c") == CommandResult {
      exit_code: 1,
      stderr: "stalls: v:8: prefers lists \"Z\", but there's no such stall\n",
    }
  })
}

test "warns of a competing product that nobody sells, and carries on" with scenarios {
  with_tool(() => {
    write_file("c", "Cofee,tea\ncofee,jam\n")
    run = run_command("s v c")
    expect run.stderr == unsold_warning("cofee", file: "c")
    expect run.exit_code == 0 and run.stdout.starts_with("STALL ASSIGNMENT")
  })
}

test "a missing file or operand exits with 2" with scenarios {
  with_tool(() => {
    expect run_command("s v x")
      == CommandResult { exit_code: 2, stderr: "stalls: \"x\": no such file or folder\n" }
    expect run_command("s v").exit_code == 2
    expect run_command("--help").stdout.contains("usage")
  })
}

test "a name can't add a line or control the terminal" with scenarios {
  with_tool(() => {
    write_file("v", "{six_vendors}\n\"G\u{1b}[2J\nus\",pies,9,no,no,0,\n")
    expect run_command("s v c").stdout.contains("\n3. G\u{fffd}[2J\u{fffd}us\n")

    // With a place, the name is in the table instead.
    write_file("v", "{six_vendors}\n\"G\u{1b}[2J\nus\",pies,2,no,no,0,\n")
    expect run_command("s v c").stdout.contains("\nB      G\u{fffd}[2J\u{fffd}us  pies")
  })
}

test "a reader that goes away ends the tool with 141" with scenarios {
  with_tool(() => {
    process = start_command("s v c")
    process.close_output()
    expect process.wait_for_exit(1m) == 141
  })
}
