// An engineer's decisions, and the failures that they cover.
import random
import server/scenarios { check_concurrent, run_command, write_file }
import ../records { Verdict }
import ./helpers {
  decide_on, load_sheet, old_signature, p1_failed, pour_columns, refusal, result_columns,
  void_sample, write_as_earlier,
}
import ./sites { with_columns_planned, with_pours }

test "a decision is recorded for all of its pours or none, and says what it covers" with scenarios {
  with_pours(() => {
    expect load_sheet("results", [result_columns, "1C,2027-03-29,20"]).exit_code == 0
    expect run_command("decide accepted P1 P2 --engineer Ada --reason cores")
      == refusal(["pour P2 isn't flagged, and still awaits 28-day results", "nothing was recorded"])
    expect run_command("decide accepted P9 --engineer Ada --reason cores").exit_code == 1
    expect run_command("decide accepted P1 --engineer ' ' --reason cores").exit_code == 2
    expect run_command("decide accepted P1 --engineer Ada").exit_code == 2
    expect run_command("decide accepted --engineer Ada --reason cores").exit_code == 2

    expect run_command("decide rejected p1 --engineer Ada --reason weak --today 2027-04-01").stdout
      == "Recorded P1 as rejected.\n  This covers: sample 1C gave 20.00, under 26.50\n"
    expect run_command("report").stdout.contains("    rejected by Ada on 2027-04-01: weak\n")
    expect run_command("decide repaired P1 --engineer Ada --reason jacketed").exit_code == 0
    expect run_command("report").stdout.contains("Failed pours: none")
  })
}

test "a release after a rejection says what it covers" with scenarios {
  with_columns_planned(() => {
    rows = [result_columns, "1A,2027-03-29,25", "1B,2027-03-29,36"]
    expect load_sheet("results", rows).exit_code == 0
    for verdict in ["rejected", "rejected", "repaired"] {
      expect decide_on("P1", verdict)
        == "Recorded P1 as {verdict}.\n  This covers: sample 1A gave 25.00, under 26.50\n"
    }

    expect decide_on("P1", "accepted") == "Recorded P1 as accepted.\n"
  })
}

test "a decision lists a failure once, even if it came back after a rejection" with scenarios {
  with_pours(() => {
    expect void_sample("1C") == "Voided 1C.\n{p1_failed}"
    expect load_sheet("pours --amend", [pour_columns, "P1,C30,2027-03-01,1A,1C 1D"]).exit_code == 0
    expect decide_on("P1", "rejected").starts_with("Recorded")
    expect void_sample("1D") == "Voided 1D.\n{p1_failed}"
    expect load_sheet("results", [result_columns, "1D,2027-03-29,30"]).exit_code == 0
    expect decide_on("P1", "repaired") == """
      Recorded P1 as repaired.
        This covers: no 28-day sample gave a result that counts
        This covers: sample 1D gave 30.00, and was voided

      """
  })
}

test "each decision lists the failures since the last release, in any history" (seed: u64)
    with scenarios {
  with_columns_planned(() => {
    var rng = random.new(seed), events = List<Text>(), open = List<Text>()
    for _ in 0..rng.below(9) {
      if rng.below(2) == 0 {
        strength = 20 + rng.below(3)
        events.push("\{\"failed\": \{\"low_result\": [\"1A\", {strength}]}}")
        open.push_unique("  This covers: sample 1A gave {strength}.00, under 26.50\n")
      } else {
        verdict = ["accepted", "repaired", "rejected", "rejected"][rng.below(4)]
        events.push("\{\"decided\": [\"{verdict}\", {old_signature}]}")
        if verdict != "rejected" { open.clear() }
      }
    }

    rows = [result_columns, "1A,2027-03-29,40", "1B,2027-03-29,40"]
    expect load_sheet("results", rows).exit_code == 0
    write_as_earlier("history", "\"P1\": [{events.join(", ")}]")
    verdict = Verdict.all[rng.below(3)].name
    expect decide_on("P1", verdict) == "Recorded P1 as {verdict}.\n{open.join("")}"
  })
}

test "a decision and a failure that arrive at once act as if they took turns" with scenarios {
  with_pours(() => {
    rows = [result_columns, "1C,2027-03-29,20", "2C,2027-03-30,30"]
    expect load_sheet("results", rows).exit_code == 0
    write_file("last.csv", "{result_columns}\n3C,2027-03-31,30")
    check_concurrent("decide accepted P1 --engineer Ada --reason cores", "load results last.csv")
  })
}
