// What `report`, `ready`, `show` and `mixes` print.
import server/scenarios { CommandResult, run_command }
import ./helpers { load_sheet, mix_columns, pour_columns, refusal, result_columns }
import ./sites { with_mix, with_pours, with_rising_building, with_trouble }

test "the whole report" with scenarios {
  with_trouble(() => {
    expect run_command("report --today 2027-04-12").stdout == """
      Report for 2027-04-12

      Failed pours:
        P1 (Footing, C30, poured 2027-03-01 08:30)
          sample 1C gave 25.00, under 26.50

      Already built on a failed pour:
        Name  Rests on  What
        P2    P1        Column, C30, poured 2027-03-02
        FILL  P1        Backfill, done

      Pours likely to fall short:
        P4 (Core\u{fffd}wall, C30, poured 2027-03-20)
          forecast 21.00 (15.00 at 7 days, times 1.400), under 26.50

      Upcoming work that depends on those pours:
        Planned     Work  State    Rests on                    What
        2027-03-25  DECK  HELD     failed P1                   Level 1 slab
        2027-04-10  LIFT  at risk  likely short P4
        2027-05-01  ROOF  HELD     failed P1; likely short P4  Roof steel

      Samples due for testing:
        Due         When       Sample  Test    Pour
        2027-04-17  in 5 days  4C      28-day  P4

      """
  })
}

test "samples are listed from a week before they're due, and stay listed" with scenarios {
  with_mix(() => {
    rows = [
      pour_columns,
      "P2,C30,2027-03-22,2A 2B,2C",
      "P1,C30,2027-03-01,1A,1C",
      "P3,C30,2027-03-29,3A,3C",
    ]
    expect load_sheet("pours", rows) == CommandResult { stdout: "Loaded 3 rows.\n" }
    expect run_command("report --today 2027-03-29").stdout.ends_with("""
      Samples due for testing:
        Due         When             Sample  Test    Pour
        2027-03-08  21 days overdue  1A      7-day   P1
        2027-03-29  today            2A      7-day   P2
        2027-03-29  today            2B      7-day   P2
        2027-03-29  today            1C      28-day  P1
        2027-04-05  in 7 days        3A      7-day   P3

      """)
    expect not run_command("report --today 2027-03-29 --days 6").stdout.contains("3A")
    expect run_command("report --today 2027-02-28").stdout.ends_with("testing: none\n")
  })
}

test "a sample with a result is no longer due" with scenarios {
  with_pours(() => {
    expect load_sheet("results", [result_columns, "1a,2027-03-08,24"]).exit_code == 0
    report = run_command("report --today 2027-03-08").stdout
    expect report.contains("2A") and not report.contains("1A")
  })
}

test "ready gives each piece of work its state and its reasons" with scenarios {
  with_rising_building(() => {
    expect run_command("ready").stdout == """
      WALL-1 (Basement wall, planned for 2027-01-08): READY
      STRIKE-1 (Strike level 1, planned for 2027-01-11): READY
      COL-1 (Level 1 columns, planned for 2027-01-12): WAIT
        SLAB-1 isn't accepted
      CORE-2 (Lift core to level 2, planned for 2027-01-13): WAIT
        CORE-1 has shown 21.00, and needs 25.00
        CORE-1 is likely to fall short
      CRANE (Erect the crane, planned for 2027-01-14): WAIT
        PAD has shown nothing, and needs 25.00
        PAD is overdue for its 28-day results
      BEAM-1 (Transfer beam, planned for 2027-01-15): HELD
        COL-G has failed
      SLAB-2 (Level 2 slab, planned for 2027-01-16): WAIT
        COL-1 isn't done
        CORE-2 isn't done
        CORE-1 is likely to fall short

      """
    expect run_command("ready --days 8").stdout.contains("ROOF")
    expect run_command("ready --days 0").stdout.lines().size == 1
    expect run_command("ready --today 2026-12-31").stdout == "Upcoming work: none\n"
    expect not run_command("ready --today 2027-01-08").stdout.contains("overdue")
  })
}

test "show prints a pour's samples and history, and what's below and above" with scenarios {
  with_trouble(() => {
    expect run_command("void 1C --by Bo --reason chipped --today 2027-04-01").exit_code == 0
    expect run_command("show p1").stdout == """
      P1 (Footing, C30, poured 2027-03-01 08:30)
        Status: FAILED
        28-day sample 1C: 25.00 on 2027-03-29, voided by Bo on 2027-04-01: chipped
        History: sample 1C gave 25.00, under 26.50
        History: no 28-day sample gave a result that counts
        Supports, directly or not: P2, FILL, DECK, ROOF

      """
    expect run_command("show P4").stdout.contains("""
        7-day sample 4A: 15.00 on 2027-03-27
        28-day sample 4C: due on 2027-04-17
        At 28 days: forecast 21.00 (15.00 at 7 days, times 1.400)
      """)
    expect run_command("show roof").stdout == """
      ROOF (Roof steel, planned for 2027-05-01)
        Rests directly on: DECK, LIFT
        Failed pours below: P1
        Pours below that are likely to fall short: P4

      """
    expect run_command("show P2").stdout.contains("Status: HELD")
    expect run_command("show P9") == refusal(["there's no pour or work P9"])
  })
}

test "show says which samples weren't tested on time" with scenarios {
  with_pours(() => {
    (tested, note) = each(
      ("2027-03-06", ", not tested on time"),
      ("2027-03-07", ""),
      ("2027-03-09", ""),
      ("2027-03-10", ", not tested on time"),
    )

    expect load_sheet("results", [result_columns, "1A,{tested},24"]).exit_code == 0
    expect run_command("show P1").stdout.contains("7-day sample 1A: 24.00 on {tested}{note}\n")
  })
}

test "mixes lists each mix's limits, and what its gain was learned from" with scenarios {
  with_pours(() => {
    expect load_sheet("mixes --amend", [
      mix_columns,
      "C30,26.5,30,3,1.35",
      "C40,36,40,1,1.3",
    ]).exit_code == 0
    expect load_sheet("results", [
      result_columns,
      "1A,2027-03-08,20",
      "1C,2027-03-29,32",
      "2A,2027-03-09,20",
      "2C,2027-03-30,30",
    ]).exit_code == 0
    expect run_command("mixes").stdout == """
      Mix  Min result  Min average         Gain   Learned from
      C30  26.50       30.00 over 3 pours  1.500  2 pours and the starting gain
      C40  36.00       40.00 over 1 pour   1.300  the starting gain

      """
  })
}
