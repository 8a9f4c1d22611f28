// Loading the lab's results, and the failures that they and their averages cause.
import server/scenarios { check_all_or_nothing, check_concurrent, run_command, write_file }
import ./helpers { load_sheet, pour_columns, refusal, result_columns }
import ./sites { load_strengths, with_mix, with_pours, with_three_samples_each }

test "results that can't be right are refused" with scenarios {
  with_pours(() => {
    expect load_sheet("results", [
      result_columns,
      "1A,2027-03-08,24",
      "1A,2027-03-08,25",
      "9A,2027-03-08,24",
      "2A,2027-02-09,24",
      "2A,2027-09-03,24",
      "2A,2027-03-09,-1",
    ])
      == refusal([
        "line 3: sample 1A already has a result, 24.00 on 2027-03-08. If that's wrong, void the sample",
        "line 4: there's no sample 9A",
        "line 5: the test of 2A has to be after its pour, on 2027-03-02",
        "line 6: the test of 2A is dated after today",
        "line 7: strength: must be 0 to 100000",
        "nothing was loaded",
      ])
  })
}

test "of two different results that arrive at once, one is refused" with scenarios {
  with_pours(() => {
    write_file("a.csv", "{result_columns}\n1C,2027-03-29,25")
    write_file("b.csv", "{result_columns}\n1C,2027-03-29,35")
    check_concurrent("load results a.csv", "load results b.csv")
  })
}

test "failures are reported with their reasons, and every pour has a status" with scenarios {
  with_pours(() => {
    expect load_sheet("results", [
      result_columns,
      "3C,2027-03-31,26",
      "1C,2027-03-29,33",
      "1A,2027-03-08,24",
    ]).exit_code == 0
    expect run_command("pours").stdout == """
      Pour  Mix  Poured      7-day  28-day  Average  Status
      P1    C30  2027-03-01  24.00   33.00        -  accepted
      P2    C30  2027-03-02      -       -        -  awaiting results
      P3    C30  2027-03-03      -   26.00        -  FAILED

      """

    expect load_sheet("results", [result_columns, "2C,2027-03-30,30"]).exit_code == 0
    expect run_command("pours").stdout.contains("26.00    29.66  FAILED")
    expect run_command("report").stdout.contains("""
      Failed pours:
        P1 (C30, poured 2027-03-01)
          the average from P1 to P3 is 29.66, under 30.00
        P2 (C30, poured 2027-03-02)
          the average from P1 to P3 is 29.66, under 30.00
        P3 (C30, poured 2027-03-03)
          sample 3C gave 26.00, under 26.50
          the average from P1 to P3 is 29.66, under 30.00

      """)
  })
}

test "a command that fails a pour says so, once" with scenarios {
  with_pours(() => {
    rows = [result_columns, "2C,2027-03-30,20"]
    expect load_sheet("results", rows).stdout
      == "Loaded 1 row.\nNewly FAILED: P2. See the report.\n"
    expect load_sheet("results", rows).stdout == "Loaded 1 row.\n"
    expect run_command("void 3C --by Bo --reason lost").stdout.contains("Newly FAILED: P3.")
  })
}

test "whatever fails, results and the flags that they cause are saved together" with scenarios {
  with_pours(() => {
    write_file("low.csv", "{result_columns}\n3C,2027-03-31,28\n1C,2027-03-29,28\n2C,2027-03-30,20")
    check_all_or_nothing("load results low.csv")
  })
}

test "the times on a sheet decide which pours are averaged together" with scenarios {
  with_mix(() => {
    expect load_sheet("pours", [
      "{pour_columns},time",
      "NOON,C30,2027-03-01,,1C,12:00",
      "NEXT,C30,2027-03-02,,2C,",
      "DAWN,C30,2027-03-01,,3C,06:00",
      "DUSK,C30,2027-03-01,,4C,18:00",
    ]).exit_code == 0
    rows: List<Str> = [
      "2C,2027-03-30,28", "4C,2027-03-29,28", "3C,2027-03-29,40", "1C,2027-03-29,28",
    ]
    expect load_sheet("results", [result_columns] + rows).exit_code == 0
    expect run_command("pours").stdout == """
      Pour  Mix  Poured      7-day  28-day  Average  Status
      DAWN  C30  2027-03-01      -   40.00        -  accepted
      NOON  C30  2027-03-01      -   28.00        -  FAILED
      DUSK  C30  2027-03-01      -   28.00    32.00  FAILED
      NEXT  C30  2027-03-02      -   28.00    28.00  FAILED

      """
  })
}

test "an average that's exactly on the limit passes" with scenarios {
  with_three_samples_each(() => {
    expect load_strengths("30 30 29.5  30 30 30.5  30 30 30") == "Loaded 9 rows.\n"
    expect run_command("pours").stdout == """
      Pour  Mix  Poured      7-day  28-day  Average  Status
      P1    C30  2027-03-01      -   29.83        -  accepted
      P2    C30  2027-03-02      -   30.16        -  accepted
      P3    C30  2027-03-03      -   30.00    30.00  accepted

      """
  })
}

test "an average that's under the limit by the least amount fails" with scenarios {
  with_three_samples_each(() => {
    expect load_strengths("30 30 29.5  30 30 30.5  30 30 29.99").contains("FAILED: P1, P2, P3.")
    expect run_command("report").stdout.contains("the average from P1 to P3 is 29.99, under 30.00")
  })
}

test "a low average that comes back flags its pours again, and is listed once" with scenarios {
  with_pours(() => {
    rows = [result_columns, "1C,2027-03-29,28", "2C,2027-03-30,28", "3C,2027-03-31,28"]
    expect load_sheet("results", rows).exit_code == 0

    // P1 is released while the run is broken up by a pour that was loaded late.
    expect load_sheet("pours", [pour_columns, "LATE,C30,2027-03-02,,4C"]).exit_code == 0
    expect run_command("decide accepted P1 --engineer Ada --reason 'wrong run'").exit_code == 0
    expect run_command("void 4C --by Bo --reason lost").stdout
      == "Voided 4C.\nNewly FAILED: P1, LATE. See the report.\n"
    expect run_command("show P1").stdout.contains("Status: FAILED")
    expect run_command("show P2").stdout.count("History:") == 1
  })
}
