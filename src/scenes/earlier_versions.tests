// Project files with records that only an earlier version would have written.
import server/scenarios { run_command }
import ./helpers {
  decide_on, edit_project, load_sheet, old_signature, p1_failed, permit_by_engineer,
  permit_by_inspector, pour_columns, result_columns, void_sample, write_as_earlier,
}
import ./sites {
  load_strengths, w_is_ready, w_waits, with_columns_planned, with_need_of_20,
  with_three_samples_each,
}

// An earlier version voided 1A's result, and recorded no failure.
fn with_old_void(scene: fn()) {
  with_columns_planned(() => {
    rows = [result_columns, "1A,2027-03-29,27", "1B,2027-03-29,31"]
    expect load_sheet("results", rows).exit_code == 0
    write_as_earlier("voided", "\"1A\": {old_signature}")
    if each(false, true) {
      write_as_earlier("history", "\"P1\": [\{\"decided\": [\"accepted\", {old_signature}]}]")
    }

    scene()
  })
}

test "a result that an earlier version voided holds at once, and is announced once" with scenarios {
  with_old_void(() => {
    report = run_command("report").stdout
    expect report.contains("sample 1A gave 27.00, and was voided")
    expect report.contains("W1    HELD   failed P1")
    expect run_command("unlink P1 W1").exit_code == 1

    rows = ["work,planned", "W2,2027-06-03"]
    expect load_sheet("work", rows).stdout == "Loaded 1 row.\n{p1_failed}"
    expect load_sheet("work", rows).stdout == "Loaded 1 row.\n"
  })
}

test "a decision covers a result that an earlier version voided" with scenarios {
  with_old_void(() => {
    verdict = each("accepted", "rejected")
    expect decide_on("P1", verdict)
      == "Recorded P1 as {verdict}.\n  This covers: sample 1A gave 27.00, and was voided\n"
    expect run_command("report").stdout.contains("Failed pours: none") == (verdict == "accepted")
  })
}

test "a permit that an earlier version gave past a void result doesn't stand" with scenarios {
  with_need_of_20(["X,2027-01-05,14", "Y,2027-01-05,21"], () => {
    write_as_earlier("voided", "\"X\": {old_signature}")
    permit = `{"permitted": {"signer": {"inspector": "Bo"}, "date": "2027-01-08", "covers": []}}`
    write_as_earlier("permits", "\"W\": [{permit}]")
    expect run_command("ready").stdout == w_waits("14.00")
    if each(false, true) {
      expect load_sheet("results", [result_columns, "Z,2027-01-06,22"]).stdout
        == "Loaded 1 row.\nPermit withdrawn: W.\n"
      expect run_command("ready").stdout == w_is_ready
    } else {
      expect permit_by_inspector("W").exit_code == 1
      expect permit_by_engineer("W").stdout
        == "Permitted W.\n  This covers: P has shown 14.00, and needs 20.00\n"
    }
  })
}

// These results average exactly 29, which an earlier version recorded as 28.99. An engineer has
// released P1, and the other two still await a decision.
fn with_old_average(scene: fn()) {
  with_three_samples_each(() => {
    expect load_strengths("29 29 28.5  29 29 29.5  29 29 29").contains("FAILED: P1, P2, P3.")
    expect decide_on("P1", "accepted").contains("the average from P1 to P3 is 29.00")
    edit_project("\"P3\",\n            \"strength\": 29.00", `"P3", "strength": 28.99`)
    scene()
  })
}

test "an average that an earlier version rounded is no new failure or warning" with scenarios {
  with_old_average(() => {
    expect load_sheet("work", ["work,planned", "W1,2027-06-02"]).stdout == "Loaded 1 row.\n"
    expect run_command("report").stdout.contains("Pours likely to fall short: none")
    expect decide_on("P2", "accepted")
      == "Recorded P2 as accepted.\n  This covers: the average from P1 to P3 is 28.99, under 30.00\n"
    expect run_command("pours").stdout == """
      Pour  Mix  Poured      7-day  28-day  Average  Status
      P1    C30  2027-03-01      -   28.83        -  released by an engineer
      P2    C30  2027-03-02      -   29.16        -  released by an engineer
      P3    C30  2027-03-03      -   29.00    29.00  FAILED

      """
  })
}

test "an average that an earlier version rounded fails anew if its results change" with scenarios {
  with_old_average(() => {
    if each(false, true) {
      expect void_sample("2C") == "Voided 2C.\nNewly FAILED: P1, P2, P3. See the report.\n"
    } else {
      // The figure is still 29.00, but no version would give 28.99 for these results.
      edit_project(": 28.50", ": 29.00")
      edit_project(": 29.50", ": 29.00")
    }

    expect run_command("show P1").stdout.contains("Status: FAILED")
  })
}

test "an average that an earlier version rounded is listed once if it comes back" with scenarios {
  with_old_average(() => {
    expect load_sheet("pours", [pour_columns, "LATE,C30,2027-03-02,,4C"]).exit_code == 0
    expect void_sample("4C") == "Voided 4C.\nNewly FAILED: P1, LATE. See the report.\n"
    expect run_command("show P2").stdout.count("History:") == 1
  })
}

test "a failure stays on record if an earlier version's rounding caused it" with scenarios {
  with_three_samples_each(() => {
    expect load_strengths("30 30 29.5  30 30 30.5  30 30 30") == "Loaded 9 rows.\n"
    low = `{"failed": {"low_average": {"first": "P1", "last": "P3", "strength": 29.99}}}`
    write_as_earlier("history", "\"P1\": [{low}], \"P2\": [{low}], \"P3\": [{low}]")
    expect run_command("pours").stdout.count("FAILED") == 3
  })
}
