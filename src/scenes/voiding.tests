// Voiding samples, and the failures that it causes.
import server/scenarios { CommandResult, run_command }
import ./helpers {
  decide_on, load_sheet, p1_failed, pour_columns, refusal, result_columns, void_sample,
}
import ./sites {
  load_strengths, w_is_ready, with_columns_planned, with_need_of_20, with_pours,
  with_three_samples_each,
}

test "a voided sample is no longer due" with scenarios {
  with_pours(() => {
    command = "void 1A --by Bo --reason dropped --today 2027-03-08"
    expect run_command(command) == CommandResult { stdout: "Voided 1A.\n" }
    expect not run_command("report --today 2027-03-08").stdout.contains("1A")
    expect run_command(command) == refusal([
      "sample 1A was already voided by Bo on 2027-03-08: dropped",
      "nothing was recorded",
    ])
  })
}

test "a voided result fails its pour, whichever came first and whenever it was crushed"
    with scenarios {
  with_columns_planned(() => {
    rows: List<Text> = ["1A,{each("2027-03-29", "2027-04-20")},27", "1B,2027-03-29,31"]
    if each(true, false) {
      expect load_sheet("results", [result_columns, rows[0], rows[1]]).stdout == "Loaded 2 rows.\n"
      expect void_sample("1A") == "Voided 1A.\n{p1_failed}"
    } else {
      expect void_sample("1A") == "Voided 1A.\n"
      expect load_sheet("results", [result_columns, rows[0], rows[1]]).stdout
        == "Loaded 2 rows.\n{p1_failed}"
    }

    report = run_command("report").stdout
    expect report.contains("2027-03-01)\n    sample 1A gave 27.00, and was voided\n\n")
    expect report.contains("W1    HELD   failed P1")
    expect run_command("pours").stdout.contains("31.00        -  FAILED")
    expect decide_on("P1", "accepted")
      == "Recorded P1 as accepted.\n  This covers: sample 1A gave 27.00, and was voided\n"
    expect run_command("report").stdout.contains("Failed pours: none")
  })
}

test "a lab's correction is refused, and voiding the first result needs a decision" with scenarios {
  with_columns_planned(() => {
    rows = [result_columns, "1A,2027-03-29,35", "1B,2027-03-29,34"]
    expect load_sheet("results", rows).exit_code == 0
    expect load_sheet("results", [result_columns, "1A,2027-03-29,25"]) == refusal([
      "line 2: sample 1A already has a result, 35.00 on 2027-03-29. If that's wrong, void the sample",
      "nothing was loaded",
    ])
    expect void_sample("1A") == "Voided 1A.\n{p1_failed}"
  })
}

test "voiding fails a released pour again, but not for a low result or a 7-day one" with scenarios {
  with_columns_planned(() => {
    rows = [result_columns, "1E,2027-03-08,25", "1A,2027-03-29,26.49", "1B,2027-03-29,26.5"]
    expect load_sheet("results", rows).exit_code == 0
    expect decide_on("P1", "accepted").starts_with("Recorded")
    expect void_sample("1E") == "Voided 1E.\n"
    expect void_sample("1A") == "Voided 1A.\n"
    expect void_sample("1B") == "Voided 1B.\n{p1_failed}"
    expect decide_on("P1", "rejected") == """
      Recorded P1 as rejected.
        This covers: sample 1B gave 26.50, and was voided
        This covers: no 28-day sample gave a result that counts

      """
  })
}

test "a pour that was released to await a spare sample fails again if that's lost" with scenarios {
  with_pours(() => {
    expect run_command("void 1C --by Bo --reason lost").stdout.contains("Newly FAILED: P1.")
    expect load_sheet("pours --amend", [pour_columns, "P1,C30,2027-03-01,1A,1C 1D"]).exit_code == 0
    expect run_command("decide accepted P1 --engineer Ada --reason spare").exit_code == 0
    expect run_command("void 1D --by Bo --reason lost").stdout
      == "Voided 1D.\nNewly FAILED: P1. See the report.\n"
    expect run_command("show P1").stdout.contains("Status: FAILED")
  })
}

test "voiding a low 7-day result clears its warning, which can make work ready" with scenarios {
  with_need_of_20(["E,2026-12-31,15", "X,2027-01-05,21"], () => {
    expect run_command("ready").stdout.ends_with("WAIT\n  P is likely to fall short\n")
    expect void_sample("E") == "Voided E.\n"
    expect run_command("ready").stdout == w_is_ready
  })
}

test "a low average is a new failure when a void changes its figure, even upward" with scenarios {
  with_three_samples_each(() => {
    expect load_strengths("28 28 28  20 33 33  28 28 28").contains("FAILED: P1, P2, P3.")
    expect decide_on("P1 P2 P3", "accepted").contains("the average from P1 to P3 is 28.22")
    expect void_sample("2A") == "Voided 2A.\nNewly FAILED: P1, P2, P3. See the report.\n"
    expect run_command("report").stdout.contains("the average from P1 to P3 is 29.66")
  })
}
