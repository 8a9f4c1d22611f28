// These tests run the real main on a simulated machine.
import server/scenarios {
  CommandResult, check_all_or_nothing, read_file, run_command, start_command, write_file,
}

const mix_columns: Str = "mix,min_result,min_average,average_of,starting_gain"

fn load_sheet(kind: Str, lines: [Str]) -> CommandResult {
  write_file("sheet.csv", lines.join("\n"))
  run_command("load {kind} sheet.csv")
}

fn with_empty_folder(scene: fn()) { scenarios.run(main, autostart: false, scene) }

fn with_mix(scene: fn()) {
  with_empty_folder(() => {
    expect load_sheet("mixes", [mix_columns, "C30,26.5,30,3,1.4"])
      == CommandResult { stdout: "Loaded 1 row.\n" }
    scene()
  })
}

fn refusal(messages: [Str]) -> CommandResult {
  CommandResult { exit_code: 1, stderr: messages.map(text => "concrete: {text}\n").join("") }
}

test "mixes are kept between runs" with scenarios {
  with_mix(() => {
    expect run_command("mixes").stdout == """
      Mix  Min result  Min average         Gain
      C30  26.50       30.00 over 3 pours  1.400

      """
  })
}

test "a sheet may come from a spreadsheet, and may be loaded twice" with scenarios {
  with_mix(() => {
    before = read_file("concrete.json")
    columns = "\u{feff}Note, Mix ,Min_Result,min_average,average_of,starting_gain\r"
    expect load_sheet("mixes", [columns, "\"a, b\", c30 ,26.50,30,3,1.4\r", ""]).exit_code == 0
    expect read_file("concrete.json") == before
  })
}

test "a sheet with bad rows loads nothing, and each is named" with scenarios {
  with_mix(() => {
    before = read_file("concrete.json")
    rows = [mix_columns, "C40,36,40,3,1.3", "C30,20,30,3,1.4", "C50,46,50,0,1.3", "C60"]
    expect load_sheet("mixes", rows) == refusal([
      "line 3: mix C30 is already recorded with other limits",
      "line 4: average_of: must be at least 1",
      "line 5: a row has a different number of cells than the header",
      "nothing was loaded",
    ])
    expect read_file("concrete.json") == before
  })
}

test "a sheet of the wrong kind is refused, even with no rows" with scenarios {
  with_mix(() => {
    expect load_sheet("mixes", ["mix,average_of,min_result"]) == refusal([
      "the first line lacks these columns: min_average, starting_gain",
      "nothing was loaded",
    ])
  })
}

test "a missing or damaged project is reported, and isn't replaced" with scenarios {
  with_empty_folder(() => {
    expect run_command("mixes") == CommandResult {
      exit_code: 2,
      stderr: "concrete: there's no project file. Load mixes to start one, or use --project\n",
    }

    write_file("concrete.json", "oops")
    expect load_sheet("mixes", [mix_columns, "C30,26.5,30,3,1.4"]).exit_code == 2
    expect read_file("concrete.json") == "oops"
  })
}

test "--project keeps another site apart" with scenarios {
  with_mix(() => {
    write_file("other.csv", "{mix_columns}\nC40,36,40,3,1.3")
    expect run_command("--project other.json load mixes other.csv").exit_code == 0
    expect run_command("mixes --project other.json").stdout.contains("C40")
    expect not run_command("mixes").stdout.contains("C40")
  })
}

test "whatever fails, a load happens completely or not at all" with scenarios {
  with_mix(() => {
    write_file("more.csv", "{mix_columns}\nC40,36,40,3,1.3\nC50,46,50,3,1.3")
    check_all_or_nothing("load mixes more.csv", reads: ["mixes"])
  })
}

test "a reader that goes away ends the tool with 141" with scenarios {
  with_mix(() => {
    process = start_command("mixes")
    process.close_output()
    expect process.wait_for_exit(1m) == 141
  })
}
