// The strengths that links need, and the results that meet them.
import server/scenarios { run_command }
import ../main { january_9 }
import ./helpers {
  decide_on, extra_columns, listed_on, load_sheet, load_supports, p1_failed, refusal,
  result_columns, saved_project, void_sample,
}
import ./sites { w_is_ready, w_waits, with_columns_planned, with_mix, with_need_of_20, with_pours }

test "a figure replaces a link's need, a blank leaves it, and unlinking removes it" with scenarios {
  with_columns_planned(() => {
    expect load_supports(["P1,W1,25"]).exit_code == 0
    expect load_supports(["P1,W1,20", "P1,W1,", "p1,w1,20.00"]).stdout == "Loaded 3 rows.\n"
    expect load_supports(["P1,W1,"]).exit_code == 0
    expect load_sheet("supports", ["support,carries", "P1,W1"]).exit_code == 0
    expect run_command("show P1").stdout.ends_with("  Has to show 20.00 for W1\n")
    expect run_command("show W1").stdout == """
      W1 (planned for 2027-06-02)
        Rests directly on: P1
        Needs P1 to show 20.00

      """

    expect run_command("unlink P1 W1").exit_code == 0
    expect load_supports(["P1,W1,"]).exit_code == 0
    expect run_command("show W1").stdout == "W1 (planned for 2027-06-02)\n  Rests directly on: P1\n"
  })
}

test "unlinking leaves the other needs on the same support, and on the same work" with scenarios {
  with_mix(january_9, () => {
    pours = [extra_columns, "P,C30,2026-12-24,,1A,1X", "Q,C30,2026-12-28,,2A,"]
    expect load_sheet("pours", pours).exit_code == 0
    expect load_sheet("work", ["work,planned", "W1,2027-01-10", "W2,2027-01-11"]).exit_code == 0
    expect load_supports(["P,W1,20", "P,W2,25", "Q,W1,15"]).exit_code == 0
    expect load_sheet("results", [result_columns, "1X,2027-01-05,18"]).exit_code == 0

    expect run_command("unlink P W1").stdout == "W1 no longer rests directly on P.\n"
    expect run_command("ready").stdout == """
      W1 (planned for 2027-01-10): WAIT
        Q has shown nothing, and needs 15.00
      W2 (planned for 2027-01-11): WAIT
        P has shown 18.00, and needs 25.00

      """
  })
}

test "two different needs for one link refuse the sheet" with scenarios {
  with_pours(() => {
    before = saved_project()
    expect load_supports(["P1,P2,0", "P1,P3,25", "P1,P2,", "P1,P2,0.01", "P2,P3,-1"]) == refusal([
      "line 5: an earlier line says that P2 needs 0.00 from P1",
      "line 6: needs: must be 0 to 100000",
      "nothing was loaded",
    ])
    expect saved_project() == before
  })
}

test "a void result counts against a need until there's a later test" with scenarios {
  cases: List<(List<Str>, Text)> = [
    (["X,2027-01-05,14", "Y,2027-01-05,21"], w_waits("14.00")),
    (["X,2027-01-03,14", "Y,2027-01-05,21"], w_is_ready),
    (["X,2027-01-05,14", "Y,2027-01-03,21"], w_waits("14.00")),
    (["X,2027-01-05,30", "Y,2027-01-03,15"], w_waits("15.00")),
    (["X,2027-01-05,30"], w_waits("nothing")),
    (["E,2026-12-31,14", "Y,2026-12-31,21"], w_waits("14.00")),
  ]

  // The first result is the one that's voided.
  (results, listing) = cases[each(0..cases.size)]
  with_need_of_20(results, () => {
    sample = results[0].cut(',').0
    expect run_command("void {sample} --by Bo --reason chipped").stdout == "Voided {sample}.\n"
    expect run_command("ready").stdout == listing
  })
}

test "a void 28-day result doesn't count against a need" with scenarios {
  with_columns_planned(() => {
    expect load_supports(["P1,W1,30"]).exit_code == 0
    rows = [result_columns, "1A,2027-03-29,27", "1B,2027-03-29,35"]
    expect load_sheet("results", rows).exit_code == 0
    expect void_sample("1A") == "Voided 1A.\n{p1_failed}"
    expect decide_on("P1", "accepted").starts_with("Recorded")
    expect listed_on("2027-06-01")["W1"].state == "READY"
  })
}
