// Loading and amending mixes and pours, with their samples.
import server/scenarios { CommandResult, check_concurrent, run_command, write_file }
import ../main { january_9 }
import ./helpers {
  extra_columns, load_sheet, mix_columns, pour_columns, refusal, result_columns, saved_project,
  void_sample,
}
import ./sites { with_mix, with_pours }

test "mixes are kept between runs" with scenarios {
  with_mix(() => {
    expect run_command("mixes").stdout == """
      Mix  Min result  Min average         Gain   Learned from
      C30  26.50       30.00 over 3 pours  1.400  the starting gain

      """
  })
}

test "a pour needs a known mix, a past date and samples of its own" with scenarios {
  with_mix(() => {
    expect load_sheet("pours", [
      pour_columns,
      "P1,C30,2027-06-01,1A,1C",
      "p1,C30,2027-03-01,1A,1C",
      "P2,C35,2027-03-01,2A,2C",
      "P3,C30,2027-06-02,3A,3C",
      "P4,C30,2027-03-01,4A,",
      "P5,C30,2027-03-01,5A,5a",
      "P6,C30,2027-03-01,6A,1A",
      "P7,C30,2027-03-01,7A,7C;7D",
    ])
      == refusal([
        "line 3: pour P1 is already recorded with other details",
        "line 4: there's no mix C35",
        "line 5: pour P3 is dated after today",
        "line 6: pour P4 has no 28-day sample",
        "line 7: sample 5A is listed twice",
        "line 8: sample 1A was taken from pour P1",
        "line 9: samples must be separated by spaces alone",
        "nothing was loaded",
      ])
  })
}

test "a pour at the end of the calendar is refused" with scenarios {
  with_mix(() => {
    write_file("late.csv", "{pour_columns}\nP1,C30,9999-12-30,1A,1C")
    expect run_command("load pours late.csv --today 9999-12-31").exit_code == 1
  })
}

test "a pour can't miss its planned work's links by a name that only looks the same"
    with scenarios {
  with_pours(() => {
    (planned, poured, spellings) = each(
      ("da\u{308}ck", "D\u{c4}CK", "D<U+00C4>CK looks like DA<U+0308>CK"),
      ("DECK\u{200b}", "DECK", "DECK looks like DECK<U+200B>"),
    )

    plan: List<Str> = ["work,planned", "ROOF,2027-06-02"]
    expect load_sheet("work", plan + ["{planned},2027-03-05"]).exit_code == 0
    expect load_sheet("supports", ["support,carries", "{planned},ROOF"]).exit_code == 0
    expect load_sheet("pours", [pour_columns, "{poured},C30,2027-03-05,,4C"]) == refusal([
      "line 2: {spellings}, but isn't the same. Copy the name from where it was first given",
      "nothing was loaded",
    ])

    expect load_sheet("pours", [pour_columns, "{planned},C30,2027-03-05,,4C"]).exit_code == 0
    expect load_sheet("results", [result_columns, "4C,2027-04-02,20"]).exit_code == 0
    expect run_command("report").stdout.contains("ROOF  HELD")
  })
}

test "a pour may be loaded again, even once it has failed" with scenarios {
  with_pours(() => {
    expect load_sheet("results", [result_columns, "1C,2027-03-29,20"]).exit_code == 0
    before = saved_project()
    expect load_sheet(each("pours", "pours --amend"), [pour_columns, "P1,C30,2027-03-01,1A,1C"])
      == CommandResult { stdout: "Loaded 1 row.\n" }
    expect saved_project() == before
  })
}

test "two inspectors who load at once act as if they took turns" with scenarios {
  with_mix(() => {
    write_file("a.csv", "{pour_columns}\nP1,C30,2027-03-01,1A,1C")
    write_file("b.csv", "{pour_columns}\nP2,C30,2027-03-02,2A,{each("2C", "1C")}")
    check_concurrent("load pours a.csv", "load pours b.csv")
  })
}

test "--amend corrects a mix, but not twice in one sheet" with scenarios {
  with_pours(() => {
    rows = [mix_columns, "C30,27,31,4,1.3", "C30,20,21,4,1.3"]
    expect load_sheet("mixes --amend", rows)
      == refusal(["line 3: C30 is on an earlier line too", "nothing was loaded"])
    expect load_sheet("mixes --amend", rows[..2]).exit_code == 0
    expect run_command("mixes").stdout.contains("27.00       31.00 over 4 pours  1.300")
  })
}

test "--amend corrects a pour, but not twice in one sheet" with scenarios {
  with_pours(() => {
    rows = [pour_columns, "P1,C30,2027-03-05,1A,1C", "P1,C30,2027-03-06,1A,1C"]
    twice = refusal(["line 3: P1 is on an earlier line too", "nothing was loaded"])
    expect load_sheet("pours --amend", rows) == twice
    expect load_sheet("work", ["work,planned", "P1,2027-03-05", "P1,2027-03-06"]) == twice
    expect load_sheet("pours --amend", rows[..2]).exit_code == 0
    expect run_command("show P1").stdout.starts_with("P1 (C30, poured 2027-03-05)")
  })
}

test "--amend replaces a pour whole, so a missing time or location clears it" with scenarios {
  with_mix(january_9, () => {
    expect load_sheet("pours", [
      "{pour_columns},time,location",
      "P1,C30,2027-01-05,,1A,06:00,Pad",
      "P2,C30,2027-01-05,,2A,14:00,Core",
    ]).exit_code == 0
    expect load_sheet("pours --amend", [pour_columns, "P2,C30,2027-01-05,,2A 2B"])
      == CommandResult { stdout: "Loaded 1 row.\n" }
    expect run_command("show P2").stdout == """
      P2 (C30, poured 2027-01-05)
        Status: awaiting results
        28-day sample 2A: due on 2027-02-02
        28-day sample 2B: due on 2027-02-02

      """
  })
}

// As `with_pours`, and P1 has the extra samples 1X, 1Y and 1Z.
fn with_extra_samples(scene: fn()) {
  with_pours(() => {
    expect load_sheet("pours --amend", [extra_columns, "P1,C30,2027-03-01,1A,1C,1x 1Y 1Z"])
      == CommandResult { stdout: "Loaded 1 row.\n" }
    scene()
  })
}

test "extra samples are tested on any day, voided and shown, but are never due" with scenarios {
  with_extra_samples(() => {
    rows = [result_columns, "1X,2027-03-03,9", "1Y,2027-03-29,12"]
    expect load_sheet("results", rows).stdout == "Loaded 2 rows.\n"
    expect run_command("void 1Y --by Bo --reason odd --today 2027-04-01").stdout == "Voided 1Y.\n"
    expect not run_command("report").stdout.contains("1Z")
    expect run_command("show P1").stdout == """
      P1 (C30, poured 2027-03-01)
        Status: awaiting results
        7-day sample 1A: due on 2027-03-08
        28-day sample 1C: due on 2027-03-29
        Extra sample 1X: 9.00 on 2027-03-03
        Extra sample 1Y: 12.00 on 2027-03-29, voided by Bo on 2027-04-01: odd
        Extra sample 1Z: not tested

      """
  })
}

test "extra samples are named and amended as 7-day samples are" with scenarios {
  with_extra_samples(() => {
    rows = [result_columns, "1X,2027-03-03,9", "3C,2027-03-31,40"]
    expect load_sheet("results", rows).exit_code == 0
    expect void_sample("1Y") == "Voided 1Y.\n"
    (row, problem) = each(
      ("P1,C30,2027-03-01,1A,1C,1Y", "sample 1X is tested or void, so it has to stay as it is"),
      ("P1,C30,2027-03-01,1A,1C 1Y,1X", "sample 1Y is tested or void, so it has to stay as it is"),
      ("P1,C30,2027-03-01,1X,1C,1Y", "sample 1X is tested or void, so it has to stay as it is"),
      ("P1,C30,2027-03-03,1A,1C,1X 1Y", "pour P1 has to be before the test of 1X, on 2027-03-03"),
      ("P2,C30,2027-03-02,2A,2C,1Z", "sample 1Z was taken from pour P1"),
      ("P2,C30,2027-03-02,2A,2C,2C", "sample 2C is listed twice"),
      ("P3,C30,2027-03-03,3A,3C,3X", "pour P3 has a 28-day result, so it can't be amended"),
    )

    expect load_sheet("pours --amend", [extra_columns, row])
      == refusal(["line 2: {problem}", "nothing was loaded"])
    expect load_sheet("pours --amend", [extra_columns, "P1,C30,2027-03-01,1A,1C,1X 1Y"]).exit_code
      == 0
    expect load_sheet("results", [result_columns, "1Z,2027-03-03,9"]).exit_code == 1
  })
}
