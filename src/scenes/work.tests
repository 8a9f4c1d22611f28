// Planned work, what supports what, and what's built on a failed pour.
import server/scenarios { CommandResult, run_command }
import ../main { january_9 }
import ./helpers {
  load_sheet, load_supports, permit_by_engineer, permit_by_inspector, pour_columns, refusal,
  result_columns,
}
import ./sites { with_columns_planned, with_failed_column, with_mix, with_pours, with_trouble }

test "work can be moved, and is still flagged when it's marked as done" with scenarios {
  with_trouble(() => {
    rows = ["work,planned,done", "ROOF,2027-06-01,no", "DECK,2027-03-25,Yes"]
    expect load_sheet("work", rows + ["LIFT,2027-04-10,maybe"]).exit_code == 1
    expect load_sheet("work", rows).exit_code == 0
    report = run_command("report").stdout
    expect report.contains("2027-06-01  ROOF  HELD")
      and report.contains("DECK  P1        Level 1 slab, done")
  })
}

test "new dates leave work done and described, and the permits above it standing" with scenarios {
  with_mix(january_9, () => {
    plan = ["work,planned,description,done", "W,2027-01-05,Wall,yes", "X,2027-01-12,Roof,"]
    expect load_sheet("work", plan).exit_code == 0
    expect load_supports(["W,X,"]).exit_code == 0
    expect permit_by_inspector("X").exit_code == 0

    dates = [
      "work,planned,description", "W,2027-01-06,Wall", "X,2027-01-14,", "Z,2027-01-15,Gutters",
    ]
    expect load_sheet("work", dates) == CommandResult { stdout: "Loaded 3 rows.\n" }
    expect run_command("ready").stdout == """
      X (Roof, planned for 2027-01-14): PERMITTED
      Z (Gutters, planned for 2027-01-15): READY

      """
    expect load_sheet("work", ["work,planned,done", "W,2027-01-06,no"]).stdout
      == "Loaded 1 row.\nPermit withdrawn: X.\n"
    expect run_command("ready").stdout.starts_with("W (Wall, planned for 2027-01-06): READY\n")
  })
}

test "supports need known names, and can't go round in a circle" with scenarios {
  with_pours(() => {
    expect load_sheet("supports", ["support,carries", "P1,P2", "P1,ROOF"])
      == refusal(["line 3: there's no pour or work ROOF", "nothing was loaded"])
    expect load_sheet("supports", ["support,carries", "PI,P2"])
      == refusal(["line 2: there's no pour or work PI", "nothing was loaded"])
    expect load_sheet("supports", ["support,carries", "P1,P1"])
      == refusal(["the supports go round in a circle: P1", "nothing was loaded"])
    expect load_sheet("supports", ["support,carries", "P1,P2", "P2,P3"]).exit_code == 0
    expect load_sheet("supports", ["support,carries", "P3,P1"]).exit_code == 1
  })
}

test "a link can be removed, unless a flag spreads through it" with scenarios {
  with_trouble(() => {
    expect run_command("unlink P1 P2").exit_code == 1
    expect run_command("unlink DECK ROOF").stderr.contains("DECK is flagged")
    expect run_command("unlink P4 ROOF").stderr.contains("ROOF doesn't rest directly on P4")
    expect run_command("unlink P4 LIFT").stdout == "LIFT no longer rests directly on P4.\n"
    expect not run_command("report").stdout.contains("LIFT")
  })
}

test "a pour that passed is held while it rests on one that failed" with scenarios {
  with_pours(() => {
    expect load_sheet("work", ["work,planned", "PROPS,2027-03-02"]).exit_code == 0
    expect load_sheet("supports", ["support,carries", "P3,PROPS", "PROPS,P1"]).exit_code == 0
    expect load_sheet("results", [result_columns, "1C,2027-03-29,40", "3C,2027-03-31,20"]).exit_code
      == 0
    expect run_command("pours").stdout.contains("HELD by a failed pour below; itself accepted")
  })
}

test "a sheet that builds on a failed pour is loaded, and says so once" with scenarios {
  with_failed_column(() => {
    pours = [pour_columns, "SLAB,C30,2027-01-09,,2A", "PAD,C30,2027-01-09,,3A"]
    expect load_sheet("pours", pours)
      == CommandResult { stdout: "Loaded 2 rows.\nBuilt on a failed pour: SLAB. See the report.\n" }

    expect load_sheet("pours", pours).stdout == "Loaded 2 rows.\n"
    expect load_sheet("work", [
      "work,planned,done,Gang",
      "WALL,2027-01-09,yes,A",
      "FENCE,2027-01-09,yes,A",
      "BEAM,2027-01-09,yes,B",
      "ROOF,2027-01-21,no,B",
    ]).stdout
      == "Loaded 4 rows.\nIgnored columns: Gang.\nBuilt on a failed pour: BEAM, WALL. See the report.\n"
    expect load_supports(["COL,SLAB,", "SLAB,PAD,"]).stdout
      == "Loaded 2 rows.\nBuilt on a failed pour: PAD. See the report.\n"
  })
}

test "a sheet that fails a pour names what's built on it, in its place among the lines"
    with scenarios {
  with_columns_planned(() => {
    expect load_sheet("work", ["work,planned,done", "W2,2027-03-05,yes"]).exit_code == 0
    expect load_supports(["P1,W2,"]).exit_code == 0
    expect permit_by_engineer("W1").exit_code == 0
    expect run_command("void 1A --by Bo --reason lost").stdout == "Voided 1A.\n"

    // This leaves P1 with no 28-day sample that can count.
    rows: List<Str> = ["{pour_columns},Gang", "P1,C30,2027-03-01,1E,1A,A"]
    expect load_sheet("pours --amend", rows).stdout == """
      Loaded 1 row.
      Ignored columns: Gang.
      Newly FAILED: P1. See the report.
      Built on a failed pour: W2. See the report.
      Permit withdrawn: W1.

      """
  })
}
