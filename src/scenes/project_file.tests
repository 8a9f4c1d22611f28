// Starting the project file, and what happens if it's missing, damaged or edited by hand.
import server/scenarios { CommandResult, check_all_or_nothing, read_file, run_command, write_file }
import ../main { with_empty_folder }
import ./helpers {
  edit_project, load_sheet, mix_columns, pour_columns, result_columns, saved_project,
}
import ./sites { with_columns_planned, with_mix, with_pours, with_trouble }

test "only mixes start a project" with scenarios {
  with_empty_folder(() => {
    expect load_sheet("pours", [pour_columns]).exit_code == 2
    expect read_file("concrete.json") is none
  })
}

test "a missing or damaged project is reported, and isn't replaced" with scenarios {
  with_empty_folder(() => {
    expect run_command("mixes") == CommandResult {
      exit_code: 2,
      stderr: "concrete: there's no project file. Load mixes to start one, or use --project\n",
    }

    write_file("concrete.json", "oops")
    expect load_sheet("mixes", [mix_columns, "C30,26.5,30,3,1.4"]).exit_code == 2
    expect saved_project() == "oops"
  })
}

test "whatever fails, a load happens completely or not at all" with scenarios {
  with_mix(() => {
    write_file("more.csv", "{mix_columns}\nC40,36,40,3,1.3\nC50,46,50,3,1.3")
    check_all_or_nothing("load mixes more.csv", reads: ["mixes"])
  })
}

fn disagreement() -> CommandResult {
  CommandResult {
    exit_code: 2,
    stderr: "concrete: can't use the project file: its records don't agree with each other\n",
  }
}

test "a project file with a name changed by hand is refused" with scenarios {
  with_trouble(() => {
    // What follows each name picks out the first place that has it.
    (name, after) = each(("C30", `: {`), ("P1", `: {`), ("1C", "\n"), ("ROOF", `: {`))
    edit_project("\"{name}\"{after}", "\"OTHER\"{after}")
    expect run_command("report") == disagreement()
  })
}

test "a project file whose supports go round in a circle is refused" with scenarios {
  with_pours(() => {
    expect load_sheet("supports", ["support,carries", "P1,P2", "P2,P3"]).exit_code == 0
    link = "\"carries\": \{\"P3\": [\"{each("P1", "P2", "P3")}\"],"
    edit_project(`"carries": {`, link)
    expect run_command("report") == disagreement()
  })
}

test "a link that's listed twice by hand is shown once" with scenarios {
  with_columns_planned(() => {
    edit_project(`"P1": [`, `"P1": ["W1",`)
    expect run_command("show W1").stdout.ends_with("  Rests directly on: P1\n")
  })
}

// Nothing but an editor can correct a result that was typed too high, or a limit that was too low.
test "a result or a limit that's corrected by hand flags and holds at once" with scenarios {
  with_pours(() => {
    expect load_sheet("work", ["work,planned", "DECK,2027-06-02"]).exit_code == 0
    expect load_sheet("supports", ["support,carries", "P1,DECK"]).exit_code == 0
    expect load_sheet("results", [result_columns, "1C,2027-03-29,40"]).exit_code == 0
    (typed, corrected) = each(("40.00", "20.00"), ("26.50", "46.50"))
    edit_project(typed, corrected)

    expect run_command("report").stdout.contains("DECK  HELD   failed P1")
    expect run_command("show DECK").stdout.contains("Failed pours below: P1")
    expect run_command("unlink P1 DECK").exit_code == 1
    expect run_command("decide repaired P1 --engineer Ada --reason jacketed").stdout
      .contains("This covers: sample 1C")
    expect run_command("report").stdout.contains("Failed pours: none")
  })
}
