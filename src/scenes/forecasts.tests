// Warnings of pours that are likely to fall short.
import server/scenarios { run_command }
import ./helpers { load_sheet, result_columns }
import ./sites { load_strengths, with_pours, with_three_samples_each }

test "a pour that's likely to fall short is reported with the reasons" with scenarios {
  with_pours(() => {
    expect load_sheet("results", [result_columns, "1A,2027-03-08,15"]).exit_code == 0
    expect run_command("report").stdout.contains("""
      Pours likely to fall short:
        P1 (C30, poured 2027-03-01)
          forecast 21.00 (15.00 at 7 days, times 1.400), under 26.50
          expected average 21.00 of P1 alone, under 30.00

      """)
  })
}

test "a forecast doesn't pass off a sample from another day as a 7-day strength" with scenarios {
  with_pours(() => {
    (tested, expected) = each(
      ("2027-03-03", "forecast 16.80 (12.00 not tested on time, times 1.400)"),
      ("2027-03-27", "forecast 12.00 (12.00 not tested on time, times 1.000)"),
    )

    expect load_sheet("results", [result_columns, "1A,{tested},12"]).exit_code == 0
    expect run_command(each("report", "show P1")).stdout.contains(expected)
  })
}

test "a late 7-day sample doesn't hide a weak pour" with scenarios {
  with_pours(() => {
    tested = each("2027-03-10", "2027-03-27")
    expect load_sheet("results", [result_columns, "1A,{tested},22"]).exit_code == 0
    expect run_command("report").stdout.contains("""
      Pours likely to fall short:
        P1 (C30, poured 2027-03-01)
          forecast 22.00 (22.00 not tested on time, times 1.000), under 26.50
          expected average 22.00 of P1 alone, under 30.00

      """)
  })
}

test "a mix's first pour stays accepted, with a warning, if the second pulls their average down"
    with scenarios {
  with_pours(() => {
    rows = [result_columns, "1C,2027-03-29,31", "2C,2027-03-30,27"]
    expect load_sheet("results", rows).stdout == "Loaded 2 rows.\n"
    (first, second) = (run_command("show P1").stdout, run_command("show P2").stdout)
    expect first.contains("Status: accepted") and not second.contains("Status: accepted")
    expect first.contains("Warning:") and second.contains("Warning:")
  })
}

test "an expected average that's exactly on the limit doesn't warn" with scenarios {
  with_three_samples_each(() => {
    expect load_strengths("30 30 29.5  30 30 30.5") == "Loaded 6 rows.\n"
    expect run_command("report").stdout.contains("Pours likely to fall short: none")

    // This forecasts 30.00, which is 30.002 rounded down.
    expect load_sheet("results", [result_columns, "3E,2027-03-10,21.43"]).exit_code == 0
    expect run_command("report").stdout.contains("Pours likely to fall short: none")
  })
}
