// Giving permits, and withdrawing them.
import server/scenarios {
  CommandResult, check_all_or_nothing, check_concurrent, run_command, write_file,
}
import ./helpers {
  listed_on, load_sheet, permit_by_engineer, permit_by_inspector, refusal, result_columns,
  saved_project, support_columns,
}
import ./sites { with_rising_building }

test "anyone may permit ready work, and an engineer work that waits" with scenarios {
  with_rising_building(() => {
    (pours, report) = (run_command("pours"), run_command("report"))
    expect permit_by_inspector("strike-1") == CommandResult { stdout: "Permitted STRIKE-1.\n" }
    expect permit_by_engineer("WALL-1") == CommandResult { stdout: "Permitted WALL-1.\n" }
    expect permit_by_engineer("ROOF").stdout.contains("  This covers: SLAB-2 isn't done\n")
    expect permit_by_engineer("CORE-2").stdout == """
      Permitted CORE-2.
        This covers: CORE-1 has shown 21.00, and needs 25.00
        This covers: CORE-1 is likely to fall short

      """
    expect run_command("ready --days 4").stdout == """
      WALL-1 (Basement wall, planned for 2027-01-08): PERMITTED
      STRIKE-1 (Strike level 1, planned for 2027-01-11): PERMITTED
      COL-1 (Level 1 columns, planned for 2027-01-12): WAIT
        SLAB-1 isn't accepted
      CORE-2 (Lift core to level 2, planned for 2027-01-13): PERMITTED
        CORE-1 has shown 21.00, and needs 25.00
        CORE-1 is likely to fall short

      """
    expect run_command("show STRIKE-1").stdout.ends_with("  Permitted by Bo on 2027-01-09\n")
    expect run_command("show CORE-2").stdout.ends_with("""
        Permitted by engineer Ada on 2027-01-09: Light load
          This covers: CORE-1 has shown 21.00, and needs 25.00
          This covers: CORE-1 is likely to fall short

      """)

    // A permit decides nothing about any pour.
    expect (run_command("pours"), run_command("report")) == (pours, report)
  })
}

test "any other permit is refused, with the work's reasons" with scenarios {
  with_rising_building(() => {
    expect permit_by_inspector("STRIKE-1").exit_code == 0
    expect permit_by_engineer("CORE-2").exit_code == 0
    expect load_sheet("work", ["work,planned,done", "WALL-1,2027-01-08,yes"]).exit_code == 0
    before = saved_project()
    for (work, problem) in [
      ("BEAM-1", "BEAM-1 is HELD: COL-G has failed"),
      ("STRIKE-1", "STRIKE-1 is already PERMITTED"),
      (
        "CORE-2",
        "CORE-2 is already PERMITTED: CORE-1 has shown 21.00, and needs 25.00; CORE-1 is likely to fall short",
      ),
      ("WALL-1", "WALL-1 isn't upcoming work"),
      ("RAFT", "RAFT isn't upcoming work"),
      ("SHED", "there's no pour or work SHED"),
    ] {
      expect permit_by_inspector(work) == refusal([problem, "nothing was recorded"])
      expect permit_by_engineer(work) == refusal([problem, "nothing was recorded"])
    }

    expect permit_by_inspector("COL-1") == refusal([
      "COL-1 is at WAIT, so it needs an engineer: SLAB-1 isn't accepted",
      "nothing was recorded",
    ])
    expect saved_project() == before
  })
}

test "a permit is signed by one person, who gives a reason only as an engineer" with scenarios {
  with_rising_building(() => {
    for options in [
      "",
      "--engineer Ada",
      "--reason props",
      "--by Bo --reason props",
      "--by Bo --engineer Ada",
      "--by Bo --engineer Ada --reason props",
      "--by ' '",
      "--engineer Ada --reason ' '",
    ] {
      expect run_command("permit WALL-1 {options}").exit_code == 2
    }
  })
}

test "a permit and a low result, or two permits, act as if they took turns" with scenarios {
  with_rising_building(() => {
    write_file("low.csv", "{result_columns}\n5X,2027-01-09,19.5")
    check_concurrent(
      "permit STRIKE-1 --by Bo",
      "{each("load results low.csv", "permit STRIKE-1 --by Cy")}",
    )
  })
}

// STRIKE-1 has an inspector's permit, and CORE-2 an engineer's.
fn with_permits(scene: fn()) {
  with_rising_building(() => {
    expect permit_by_inspector("STRIKE-1").exit_code == 0
    expect permit_by_engineer("CORE-2").exit_code == 0
    scene()
  })
}

test "a low result withdraws a permit, and voiding it doesn't bring that back" with scenarios {
  with_permits(() => {
    rows = [result_columns, "5X,2027-01-09,19.5", "5Y,2027-01-09,23"]
    expect load_sheet("results", rows).stdout == "Loaded 2 rows.\nPermit withdrawn: STRIKE-1.\n"
    expect run_command("ready --days 4").stdout == """
      WALL-1 (Basement wall, planned for 2027-01-08): READY
      STRIKE-1 (Strike level 1, planned for 2027-01-11): WAIT
        SLAB-1 has shown 19.50, and needs 20.00
      COL-1 (Level 1 columns, planned for 2027-01-12): WAIT
        SLAB-1 isn't accepted
      CORE-2 (Lift core to level 2, planned for 2027-01-13): PERMITTED
        CORE-1 has shown 21.00, and needs 25.00
        CORE-1 is likely to fall short

      """

    expect run_command("void 5X --by Bo --reason chipped").stdout == "Voided 5X.\n"
    expect listed_on("2027-01-09")["STRIKE-1"].state == "WAIT"
    write_file("later.csv", "{result_columns}\n5Z,2027-01-10,23")
    expect run_command("load results later.csv --today 2027-01-10").stdout == "Loaded 1 row.\n"
    expect listed_on("2027-01-10")["STRIKE-1"].state == "READY"
    expect run_command("permit STRIKE-1 --by Cy --today 2027-01-10").stdout
      == "Permitted STRIKE-1.\n"
    expect run_command("show STRIKE-1").stdout.ends_with("""
        Permitted by Bo on 2027-01-09
        Permit withdrawn on 2027-01-09: SLAB-1 has shown 19.50, and needs 20.00
        Permitted by Cy on 2027-01-10

      """)
  })
}

test "a hold withdraws permits, by name and after the other output" with scenarios {
  with_permits(() => {
    expect permit_by_engineer("COL-1").exit_code == 0
    (command, output) = each(
      ("decide rejected RAFT --engineer Ada --reason cracks", "Recorded RAFT as rejected."),
      ("void 1A --by Bo --reason odd", "Voided 1A.\nNewly FAILED: RAFT. See the report."),
    )

    expect run_command(command).stdout
      == "{output}\nPermit withdrawn: COL-1.\nPermit withdrawn: STRIKE-1.\n"
    expect listed_on("2027-01-09")["STRIKE-1"].state == "HELD"
    expect not run_command("decide repaired RAFT --engineer Ada --reason grout").stdout
      .contains("withdrawn")
    expect listed_on("2027-01-09")["STRIKE-1"].state == "READY"
  })
}

test "a permit covers its reasons word for word" with scenarios {
  with_permits(() => {
    (need, withdrawal) = each(("25", ""), ("21", ""), ("24", "Permit withdrawn: CORE-2.\n"))
    expect load_sheet("supports", [support_columns, "CORE-1,CORE-2,{need}"]).stdout
      == "Loaded 1 row.\n{withdrawal}"
  })
}

test "a permit that time has ended is withdrawn even by the command that cures it" with scenarios {
  with_permits(() => {
    expect listed_on("2027-01-29")["STRIKE-1"].state == "PERMITTED"
    expect listed_on("2027-01-30")["STRIKE-1"].state == "WAIT"
    write_file("results.csv", "{result_columns}\n5A,2027-01-27,35")
    write_file("work.csv", "work,planned,done\nSTRIKE-1,2027-01-11,yes")
    (command, output) = each(
      ("load results results.csv", "Loaded 1 row."),
      ("load work work.csv", "Loaded 1 row."),
      ("unlink SLAB-1 STRIKE-1", "STRIKE-1 no longer rests directly on SLAB-1."),
      ("permit WALL-1 --by Bo", "Permitted WALL-1."),
    )

    expect run_command("{command} --today 2027-01-30").stdout
      == "{output}\nPermit withdrawn: CORE-2.\nPermit withdrawn: STRIKE-1.\n"
    expect listed_on("2027-01-09")["CORE-2"].state == "WAIT"
    expect run_command("show STRIKE-1").stdout
      .ends_with("Permit withdrawn on 2027-01-30: SLAB-1 is overdue for its 28-day results\n")
  })
}

test "signing again for a permit that time has ended records its withdrawal too" with scenarios {
  with_permits(() => {
    expect run_command("permit STRIKE-1 --by Bo --today 2027-01-30").exit_code == 1
    expect run_command("permit STRIKE-1 --engineer Ada --reason late --today 2027-01-30").stdout
      == """
        Permitted STRIKE-1.
          This covers: SLAB-1 is overdue for its 28-day results
        Permit withdrawn: CORE-2.

        """
    expect listed_on("2027-01-30")["STRIKE-1"].state == "PERMITTED"
    expect run_command("show STRIKE-1").stdout.count("Permit withdrawn on 2027-01-30") == 1
  })
}

test "work that's done keeps its permit, until it's upcoming again" with scenarios {
  with_permits(() => {
    columns: Str = "work,planned,done"
    expect load_sheet("work", [columns, "STRIKE-1,2027-01-11,yes"]).exit_code == 0
    expect load_sheet("results", [result_columns, "5X,2027-01-09,5"]).stdout == "Loaded 1 row.\n"
    expect load_sheet("work", [columns, "STRIKE-1,2027-01-11,no"]).stdout
      == "Loaded 1 row.\nPermit withdrawn: STRIKE-1.\n"
  })
}

test "whatever fails, a result and the withdrawal that it causes are saved together"
    with scenarios {
  with_permits(() => {
    write_file("low.csv", "{result_columns}\n5X,2027-01-09,19.5")
    check_all_or_nothing("load results low.csv")
  })
}
