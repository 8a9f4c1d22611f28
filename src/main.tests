// A scene runs the real main on a simulated machine. These are about the command line itself, and
// scenes/ has a file for each other subject.
import random
import server/scenarios {
  CommandResult, check_all_or_nothing, check_concurrent, checkpoint, move_clock, run_command,
  start_command, write_file,
}
import ./scenes/helpers {
  Listed, decide_on, listed_on, load_sheet, load_supports, mix_columns, p1_failed,
  permit_by_engineer, permit_by_inspector, pick, pour_columns, refusal, result_columns,
  saved_project, support_columns, void_sample,
}
import ./scenes/sites {
  w_is_ready, w_waits, with_columns_planned, with_failed_column, with_mix, with_need_of_20,
  with_pours, with_rising_building, with_trouble,
}

pub const january_9: time.Date = time.Date.of(2027, 1, 9) else panic("that's a date")
pub const june_1: time.Date = time.Date.of(2027, 6, 1) else panic("that's a date")

// Sets the machine's clock, so a command needs `--today` only to act on another day.
pub fn with_empty_folder(today: time.Date = june_1, scene: fn()) {
  scenarios.run(main, autostart: false, () => {
    move_clock(today.start_of_day() - Moment.from_ms(checkpoint().at) + 12h)
    scene()
  })
}

test "--project keeps another site apart" with scenarios {
  with_mix(() => {
    write_file("other.csv", "{mix_columns}\nC40,36,40,3,1.3")
    expect run_command("--project other.json load mixes other.csv").exit_code == 0
    expect run_command("mixes --project other.json").stdout.contains("C40")
    expect not run_command("mixes").stdout.contains("C40")
  })
}

test "a reader that goes away ends the tool with 141" with scenarios {
  with_mix(() => {
    process = start_command("mixes")
    process.close_output()
    expect process.wait_for_exit(1m) == 141
  })
}

test "samples are listed from a week before they're due, and stay listed" with scenarios {
  with_mix(() => {
    rows = [
      pour_columns,
      "P2,C30,2027-03-22,2A 2B,2C",
      "P1,C30,2027-03-01,1A,1C",
      "P3,C30,2027-03-29,3A,3C",
    ]
    expect load_sheet("pours", rows) == CommandResult { stdout: "Loaded 3 rows.\n" }
    expect run_command("report --today 2027-03-29").stdout.ends_with("""
      Samples due for testing:
        Due         When             Sample  Test    Pour
        2027-03-08  21 days overdue  1A      7-day   P1
        2027-03-29  today            2A      7-day   P2
        2027-03-29  today            2B      7-day   P2
        2027-03-29  today            1C      28-day  P1
        2027-04-05  in 7 days        3A      7-day   P3

      """)
    expect not run_command("report --today 2027-03-29 --days 6").stdout.contains("3A")
    expect run_command("report --today 2027-02-28").stdout.ends_with("testing: none\n")
  })
}

test "a sample with a result is no longer due" with scenarios {
  with_pours(() => {
    expect load_sheet("results", [result_columns, "1a,2027-03-08,24"]).exit_code == 0
    report = run_command("report --today 2027-03-08").stdout
    expect report.contains("2A") and not report.contains("1A")
  })
}

test "supports need known names, and can't go round in a circle" with scenarios {
  with_pours(() => {
    expect load_sheet("supports", ["support,carries", "P1,P2", "P1,ROOF"])
      == refusal(["line 3: there's no pour or work ROOF", "nothing was loaded"])
    expect load_sheet("supports", ["support,carries", "PI,P2"])
      == refusal(["line 2: there's no pour or work PI", "nothing was loaded"])
    expect load_sheet("supports", ["support,carries", "P1,P1"])
      == refusal(["the supports go round in a circle: P1", "nothing was loaded"])
    expect load_sheet("supports", ["support,carries", "P1,P2", "P2,P3"]).exit_code == 0
    expect load_sheet("supports", ["support,carries", "P3,P1"]).exit_code == 1
  })
}

test "a pour that passed is held while it rests on one that failed" with scenarios {
  with_pours(() => {
    expect load_sheet("work", ["work,planned", "PROPS,2027-03-02"]).exit_code == 0
    expect load_sheet("supports", ["support,carries", "P3,PROPS", "PROPS,P1"]).exit_code == 0
    expect load_sheet("results", [result_columns, "1C,2027-03-29,40", "3C,2027-03-31,20"]).exit_code
      == 0
    expect run_command("pours").stdout.contains("HELD by a failed pour below; itself accepted")
  })
}

test "the whole report" with scenarios {
  with_trouble(() => {
    expect run_command("report --today 2027-04-12").stdout == """
      Report for 2027-04-12

      Failed pours:
        P1 (Footing, C30, poured 2027-03-01 08:30)
          sample 1C gave 25.00, under 26.50

      Already built on a failed pour:
        Name  Rests on  What
        P2    P1        Column, C30, poured 2027-03-02
        FILL  P1        Backfill, done

      Pours likely to fall short:
        P4 (Core\u{fffd}wall, C30, poured 2027-03-20)
          forecast 21.00 (15.00 at 7 days, times 1.400), under 26.50

      Upcoming work that depends on those pours:
        Planned     Work  State    Rests on                    What
        2027-03-25  DECK  HELD     failed P1                   Level 1 slab
        2027-04-10  LIFT  at risk  likely short P4
        2027-05-01  ROOF  HELD     failed P1; likely short P4  Roof steel

      Samples due for testing:
        Due         When       Sample  Test    Pour
        2027-04-17  in 5 days  4C      28-day  P4

      """
  })
}

test "work can be moved, and is still flagged when it's marked as done" with scenarios {
  with_trouble(() => {
    rows = ["work,planned,done", "ROOF,2027-06-01,no", "DECK,2027-03-25,Yes"]
    expect load_sheet("work", rows + ["LIFT,2027-04-10,maybe"]).exit_code == 1
    expect load_sheet("work", rows).exit_code == 0
    report = run_command("report").stdout
    expect report.contains("2027-06-01  ROOF  HELD")
      and report.contains("DECK  P1        Level 1 slab, done")
  })
}

test "show prints a pour's samples and history, and what's below and above" with scenarios {
  with_trouble(() => {
    expect run_command("void 1C --by Bo --reason chipped --today 2027-04-01").exit_code == 0
    expect run_command("show p1").stdout == """
      P1 (Footing, C30, poured 2027-03-01 08:30)
        Status: FAILED
        28-day sample 1C: 25.00 on 2027-03-29, voided by Bo on 2027-04-01: chipped
        History: sample 1C gave 25.00, under 26.50
        History: no 28-day sample gave a result that counts
        Supports, directly or not: P2, FILL, DECK, ROOF

      """
    expect run_command("show P4").stdout.contains("""
        7-day sample 4A: 15.00 on 2027-03-27
        28-day sample 4C: due on 2027-04-17
        At 28 days: forecast 21.00 (15.00 at 7 days, times 1.400)
      """)
    expect run_command("show roof").stdout == """
      ROOF (Roof steel, planned for 2027-05-01)
        Rests directly on: DECK, LIFT
        Failed pours below: P1
        Pours below that are likely to fall short: P4

      """
    expect run_command("show P2").stdout.contains("Status: HELD")
    expect run_command("show P9") == refusal(["there's no pour or work P9"])
  })
}

test "show says which samples weren't tested on time" with scenarios {
  with_pours(() => {
    (tested, note) = each(
      ("2027-03-06", ", not tested on time"),
      ("2027-03-07", ""),
      ("2027-03-09", ""),
      ("2027-03-10", ", not tested on time"),
    )

    expect load_sheet("results", [result_columns, "1A,{tested},24"]).exit_code == 0
    expect run_command("show P1").stdout.contains("7-day sample 1A: 24.00 on {tested}{note}\n")
  })
}

test "a link can be removed, unless a flag spreads through it" with scenarios {
  with_trouble(() => {
    expect run_command("unlink P1 P2").exit_code == 1
    expect run_command("unlink DECK ROOF").stderr.contains("DECK is flagged")
    expect run_command("unlink P4 ROOF").stderr.contains("ROOF doesn't rest directly on P4")
    expect run_command("unlink P4 LIFT").stdout == "LIFT no longer rests directly on P4.\n"
    expect not run_command("report").stdout.contains("LIFT")
  })
}

test "the help names each kind of sheet and verdict" with scenarios {
  with_empty_folder(() => {
    expect run_command("load --help").stdout.contains("mixes, pours, results, work or supports")
    expect run_command("decide --help").stdout.contains("accepted or repaired")
  })
}

test "a figure replaces a link's need, a blank leaves it, and unlinking removes it" with scenarios {
  with_columns_planned(() => {
    expect load_supports(["P1,W1,25"]).exit_code == 0
    expect load_supports(["P1,W1,20", "P1,W1,", "p1,w1,20.00"]).stdout == "Loaded 3 rows.\n"
    expect load_supports(["P1,W1,"]).exit_code == 0
    expect load_sheet("supports", ["support,carries", "P1,W1"]).exit_code == 0
    expect run_command("show P1").stdout.ends_with("  Has to show 20.00 for W1\n")
    expect run_command("show W1").stdout == """
      W1 (planned for 2027-06-02)
        Rests directly on: P1
        Needs P1 to show 20.00

      """

    expect run_command("unlink P1 W1").exit_code == 0
    expect load_supports(["P1,W1,"]).exit_code == 0
    expect run_command("show W1").stdout == "W1 (planned for 2027-06-02)\n  Rests directly on: P1\n"
  })
}

test "two different needs for one link refuse the sheet" with scenarios {
  with_pours(() => {
    before = saved_project()
    expect load_supports(["P1,P2,0", "P1,P3,25", "P1,P2,", "P1,P2,0.01", "P2,P3,-1"]) == refusal([
      "line 5: an earlier line says that P2 needs 0.00 from P1",
      "line 6: needs: must be 0 to 100000",
      "nothing was loaded",
    ])
    expect saved_project() == before
  })
}

test "ready gives each piece of work its state and its reasons" with scenarios {
  with_rising_building(() => {
    expect run_command("ready").stdout == """
      WALL-1 (Basement wall, planned for 2027-01-08): READY
      STRIKE-1 (Strike level 1, planned for 2027-01-11): READY
      COL-1 (Level 1 columns, planned for 2027-01-12): WAIT
        SLAB-1 isn't accepted
      CORE-2 (Lift core to level 2, planned for 2027-01-13): WAIT
        CORE-1 has shown 21.00, and needs 25.00
        CORE-1 is likely to fall short
      CRANE (Erect the crane, planned for 2027-01-14): WAIT
        PAD has shown nothing, and needs 25.00
        PAD is overdue for its 28-day results
      BEAM-1 (Transfer beam, planned for 2027-01-15): HELD
        COL-G has failed
      SLAB-2 (Level 2 slab, planned for 2027-01-16): WAIT
        COL-1 isn't done
        CORE-2 isn't done
        CORE-1 is likely to fall short

      """
    expect run_command("ready --days 8").stdout.contains("ROOF")
    expect run_command("ready --days 0").stdout.lines().size == 1
    expect run_command("ready --today 2026-12-31").stdout == "Upcoming work: none\n"
    expect not run_command("ready --today 2027-01-08").stdout.contains("overdue")
  })
}

test "anyone may permit ready work, and an engineer work that waits" with scenarios {
  with_rising_building(() => {
    (pours, report) = (run_command("pours"), run_command("report"))
    expect permit_by_inspector("strike-1") == CommandResult { stdout: "Permitted STRIKE-1.\n" }
    expect permit_by_engineer("WALL-1") == CommandResult { stdout: "Permitted WALL-1.\n" }
    expect permit_by_engineer("ROOF").stdout.contains("  This covers: SLAB-2 isn't done\n")
    expect permit_by_engineer("CORE-2").stdout == """
      Permitted CORE-2.
        This covers: CORE-1 has shown 21.00, and needs 25.00
        This covers: CORE-1 is likely to fall short

      """
    expect run_command("ready --days 4").stdout == """
      WALL-1 (Basement wall, planned for 2027-01-08): PERMITTED
      STRIKE-1 (Strike level 1, planned for 2027-01-11): PERMITTED
      COL-1 (Level 1 columns, planned for 2027-01-12): WAIT
        SLAB-1 isn't accepted
      CORE-2 (Lift core to level 2, planned for 2027-01-13): PERMITTED
        CORE-1 has shown 21.00, and needs 25.00
        CORE-1 is likely to fall short

      """
    expect run_command("show STRIKE-1").stdout.ends_with("  Permitted by Bo on 2027-01-09\n")
    expect run_command("show CORE-2").stdout.ends_with("""
        Permitted by engineer Ada on 2027-01-09: Light load
          This covers: CORE-1 has shown 21.00, and needs 25.00
          This covers: CORE-1 is likely to fall short

      """)

    // A permit decides nothing about any pour.
    expect (run_command("pours"), run_command("report")) == (pours, report)
  })
}

test "any other permit is refused, with the work's reasons" with scenarios {
  with_rising_building(() => {
    expect permit_by_inspector("STRIKE-1").exit_code == 0
    expect permit_by_engineer("CORE-2").exit_code == 0
    expect load_sheet("work", ["work,planned,done", "WALL-1,2027-01-08,yes"]).exit_code == 0
    before = saved_project()
    for (work, problem) in [
      ("BEAM-1", "BEAM-1 is HELD: COL-G has failed"),
      ("STRIKE-1", "STRIKE-1 is already PERMITTED"),
      (
        "CORE-2",
        "CORE-2 is already PERMITTED: CORE-1 has shown 21.00, and needs 25.00; CORE-1 is likely to fall short",
      ),
      ("WALL-1", "WALL-1 isn't upcoming work"),
      ("RAFT", "RAFT isn't upcoming work"),
      ("SHED", "there's no pour or work SHED"),
    ] {
      expect permit_by_inspector(work) == refusal([problem, "nothing was recorded"])
      expect permit_by_engineer(work) == refusal([problem, "nothing was recorded"])
    }

    expect permit_by_inspector("COL-1") == refusal([
      "COL-1 is at WAIT, so it needs an engineer: SLAB-1 isn't accepted",
      "nothing was recorded",
    ])
    expect saved_project() == before
  })
}

test "a permit is signed by one person, who gives a reason only as an engineer" with scenarios {
  with_rising_building(() => {
    for options in [
      "",
      "--engineer Ada",
      "--reason props",
      "--by Bo --reason props",
      "--by Bo --engineer Ada",
      "--by Bo --engineer Ada --reason props",
      "--by ' '",
      "--engineer Ada --reason ' '",
    ] {
      expect run_command("permit WALL-1 {options}").exit_code == 2
    }
  })
}

// STRIKE-1 has an inspector's permit, and CORE-2 an engineer's.
fn with_permits(scene: fn()) {
  with_rising_building(() => {
    expect permit_by_inspector("STRIKE-1").exit_code == 0
    expect permit_by_engineer("CORE-2").exit_code == 0
    scene()
  })
}

test "a low result withdraws a permit, and voiding it doesn't bring that back" with scenarios {
  with_permits(() => {
    rows = [result_columns, "5X,2027-01-09,19.5", "5Y,2027-01-09,23"]
    expect load_sheet("results", rows).stdout == "Loaded 2 rows.\nPermit withdrawn: STRIKE-1.\n"
    expect run_command("ready --days 4").stdout == """
      WALL-1 (Basement wall, planned for 2027-01-08): READY
      STRIKE-1 (Strike level 1, planned for 2027-01-11): WAIT
        SLAB-1 has shown 19.50, and needs 20.00
      COL-1 (Level 1 columns, planned for 2027-01-12): WAIT
        SLAB-1 isn't accepted
      CORE-2 (Lift core to level 2, planned for 2027-01-13): PERMITTED
        CORE-1 has shown 21.00, and needs 25.00
        CORE-1 is likely to fall short

      """

    expect run_command("void 5X --by Bo --reason chipped").stdout == "Voided 5X.\n"
    expect listed_on("2027-01-09")["STRIKE-1"].state == "WAIT"
    write_file("later.csv", "{result_columns}\n5Z,2027-01-10,23")
    expect run_command("load results later.csv --today 2027-01-10").stdout == "Loaded 1 row.\n"
    expect listed_on("2027-01-10")["STRIKE-1"].state == "READY"
    expect run_command("permit STRIKE-1 --by Cy --today 2027-01-10").stdout
      == "Permitted STRIKE-1.\n"
    expect run_command("show STRIKE-1").stdout.ends_with("""
        Permitted by Bo on 2027-01-09
        Permit withdrawn on 2027-01-09: SLAB-1 has shown 19.50, and needs 20.00
        Permitted by Cy on 2027-01-10

      """)
  })
}

test "a hold withdraws permits, by name and after the other output" with scenarios {
  with_permits(() => {
    expect permit_by_engineer("COL-1").exit_code == 0
    (command, output) = each(
      ("decide rejected RAFT --engineer Ada --reason cracks", "Recorded RAFT as rejected."),
      ("void 1A --by Bo --reason odd", "Voided 1A.\nNewly FAILED: RAFT. See the report."),
    )

    expect run_command(command).stdout
      == "{output}\nPermit withdrawn: COL-1.\nPermit withdrawn: STRIKE-1.\n"
    expect listed_on("2027-01-09")["STRIKE-1"].state == "HELD"
    expect not run_command("decide repaired RAFT --engineer Ada --reason grout").stdout
      .contains("withdrawn")
    expect listed_on("2027-01-09")["STRIKE-1"].state == "READY"
  })
}

test "a permit covers its reasons word for word" with scenarios {
  with_permits(() => {
    (need, withdrawal) = each(("25", ""), ("21", ""), ("24", "Permit withdrawn: CORE-2.\n"))
    expect load_sheet("supports", [support_columns, "CORE-1,CORE-2,{need}"]).stdout
      == "Loaded 1 row.\n{withdrawal}"
  })
}

test "a permit that time has ended is withdrawn even by the command that cures it" with scenarios {
  with_permits(() => {
    expect listed_on("2027-01-29")["STRIKE-1"].state == "PERMITTED"
    expect listed_on("2027-01-30")["STRIKE-1"].state == "WAIT"
    write_file("results.csv", "{result_columns}\n5A,2027-01-27,35")
    write_file("work.csv", "work,planned,done\nSTRIKE-1,2027-01-11,yes")
    (command, output) = each(
      ("load results results.csv", "Loaded 1 row."),
      ("load work work.csv", "Loaded 1 row."),
      ("unlink SLAB-1 STRIKE-1", "STRIKE-1 no longer rests directly on SLAB-1."),
      ("permit WALL-1 --by Bo", "Permitted WALL-1."),
    )

    expect run_command("{command} --today 2027-01-30").stdout
      == "{output}\nPermit withdrawn: CORE-2.\nPermit withdrawn: STRIKE-1.\n"
    expect listed_on("2027-01-09")["CORE-2"].state == "WAIT"
    expect run_command("show STRIKE-1").stdout
      .ends_with("Permit withdrawn on 2027-01-30: SLAB-1 is overdue for its 28-day results\n")
  })
}

test "signing again for a permit that time has ended records its withdrawal too" with scenarios {
  with_permits(() => {
    expect run_command("permit STRIKE-1 --by Bo --today 2027-01-30").exit_code == 1
    expect run_command("permit STRIKE-1 --engineer Ada --reason late --today 2027-01-30").stdout
      == """
        Permitted STRIKE-1.
          This covers: SLAB-1 is overdue for its 28-day results
        Permit withdrawn: CORE-2.

        """
    expect listed_on("2027-01-30")["STRIKE-1"].state == "PERMITTED"
    expect run_command("show STRIKE-1").stdout.count("Permit withdrawn on 2027-01-30") == 1
  })
}

test "work that's done keeps its permit, until it's upcoming again" with scenarios {
  with_permits(() => {
    columns: Str = "work,planned,done"
    expect load_sheet("work", [columns, "STRIKE-1,2027-01-11,yes"]).exit_code == 0
    expect load_sheet("results", [result_columns, "5X,2027-01-09,5"]).stdout == "Loaded 1 row.\n"
    expect load_sheet("work", [columns, "STRIKE-1,2027-01-11,no"]).stdout
      == "Loaded 1 row.\nPermit withdrawn: STRIKE-1.\n"
  })
}

test "whatever fails, a result and the withdrawal that it causes are saved together"
    with scenarios {
  with_permits(() => {
    write_file("low.csv", "{result_columns}\n5X,2027-01-09,19.5")
    check_all_or_nothing("load results low.csv")
  })
}

test "a permit and a low result, or two permits, act as if they took turns" with scenarios {
  with_rising_building(() => {
    write_file("low.csv", "{result_columns}\n5X,2027-01-09,19.5")
    check_concurrent(
      "permit STRIKE-1 --by Bo",
      "{each("load results low.csv", "permit STRIKE-1 --by Cy")}",
    )
  })
}

// The model of permits is just the words that each one covers. Returns the work that loses its own.
fn drop_lapsed(edit covers: Map<Text, List<Text>>, listed: Map<Text, Listed>) -> List<Text> {
  lapsed = covers.keys().filter(work => {
    listed.get(work) is some(found)
      and (found.state == "HELD" or found.reasons.any(reason => not covers[work].has(reason)))
  })

  covers.retain((work, _) => not lapsed.has(work))
  for work, found in listed { expect (found.state == "PERMITTED") == covers.has(work) }
  lapsed
}

// Any command that saves, though it may be refused.
fn random_command(edit rng: random.Rng, work: Str, date: time.Date) -> Text {
  pour = pick(edit rng, "RAFT COL-G PAD CORE-1 SLAB-1")
  sample = pick(edit rng, "1A 3A 4E 4A 5E 5A 5X 5Y 5Z")
  (kind, sheet): (Str, Text) = match rng.below(14) {
    0 | 1 => return "permit {work} --by Bo"
    2..=5 => return "permit {work} --engineer Ada --reason props"
    6 => return "void {sample} --by Bo --reason odd"
    7 => return "decide {pick(edit rng, "accepted rejected")} {pour} --engineer Ada --reason cores"
    8 => return "unlink {pour} {work}"
    9 => ("supports", "{support_columns}\n{pour},{work},{pick(edit rng, "0 20 25")}")
    10 => ("work", "work,planned,done\n{work},2027-01-12,{pick(edit rng, "yes no")}")
    11 => return "cancel {work} --by Bo --reason cut"
    else => ("results", "{result_columns}\n{sample},{date},{pick(edit rng, "19 23 38")}")
  }

  write_file("sheet.csv", sheet)
  "load {kind} sheet.csv"
}

test "permits stand, and are withdrawn, as a model says through any commands" (seed: u64)
    with scenarios {
  set_time_limit(120s)
  with_rising_building(() => {
    var rng = random.new(seed), covers = Map<Text, List<Text>>()
    var date = time.Date.of(2027, 1, 20) else panic("that's a date")
    for _ in 0..20 {
      date = date.plus_days(rng.below(3)) else panic("the day is in the calendar")
      before = listed_on("{date}")
      var now = copy covers
      lapsed = drop_lapsed(edit now, before)

      work = pick(edit rng, "WALL-1 STRIKE-1 COL-1 CORE-2 CRANE SLAB-2")
      command = random_command(edit rng, work, date)
      answer = run_command("{command} --today {date}")
      if command.starts_with("permit") {
        state = before.get(work)?.state else "done"
        is_allowed = state == "READY" or (state == "WAIT" and command.contains("--engineer"))
        expect answer.exit_code == if is_allowed { 0 } else { 1 }
        if is_allowed { now[work] = before[work].reasons }
      }

      if answer.exit_code == 1 { continue }
      expect answer.exit_code == 0
      ended = lapsed + drop_lapsed(edit now, listed_on("{date}"))
      lines =
        ended.filter(each => not now.has(each)).sorted().map(each => "Permit withdrawn: {each}.\n")
      expect answer.stdout.ends_with(lines.join(""))
        and answer.stdout.count("withdrawn") == lines.size
      covers = now
    }
  })
}

// This was saved before work could be cancelled. PLINTH rests on SLAB-1 and carries TANK and PUMP,
// which rest on SLAB-1 and RAFT too. PLINTH has an inspector's permit, and TANK an engineer's.
const plant_room: Str = embed "fixtures/before_cancelling.json"

fn with_plant_room(scene: fn()) {
  with_empty_folder(january_9, () => {
    write_file("concrete.json", plant_room)
    scene()
  })
}

fn cancel_work(work: Str) -> CommandResult {
  run_command("cancel {work} --by Inspector --reason 'Plant layout changed'")
}

const plinth_cancelled: Str = """
  Cancelled PLINTH.
  PUMP no longer rests directly on PLINTH.
  TANK no longer rests directly on PLINTH.

  """

const was_cancelled: Str = "PLINTH was cancelled by Inspector on 2027-01-09: Plant layout changed"

test "cancelled work loses its links and needs, and nothing waits for it" with scenarios {
  with_plant_room(() => {
    expect cancel_work("PLINTH") == CommandResult { stdout: plinth_cancelled }
    expect run_command("ready").stdout == """
      STRIKE-1 (Strike level 1, planned for 2027-01-11): READY
      TANK (Water tank, planned for 2027-01-14): PERMITTED
        SLAB-1 has shown 22.00, and needs 25.00
      PUMP (Pump set, planned for 2027-01-15): READY

      """
    expect run_command("show PLINTH").stdout == """
      PLINTH (Plant plinth, cancelled)
        Permitted by Inspector on 2027-01-08
        Cancelled by Inspector on 2027-01-09: Plant layout changed

      """
    expect run_command("show TANK").stdout == """
      TANK (Water tank, planned for 2027-01-14)
        Rests directly on: SLAB-1
        Needs SLAB-1 to show 25.00
        Permitted by engineer Engineer on 2027-01-08: Left empty
          This covers: PLINTH isn't done
          This covers: SLAB-1 has shown 22.00, and needs 25.00

      """
    expect cancel_work("pump") == CommandResult { stdout: "Cancelled PUMP.\n" }
  })
}

test "only upcoming work can be cancelled, and it can't be permitted afterwards" with scenarios {
  with_plant_room(() => {
    expect cancel_work("PLINTH").exit_code == 0
    expect load_sheet("work", ["work,planned,done", "PUMP,2027-01-08,yes"]).exit_code == 0
    expect load_sheet("pours", [pour_columns, "TANK,C30,2027-01-09,,3A"]).exit_code == 0
    before = saved_project()
    for (work, problem) in [
      ("SLAB-1", "SLAB-1 isn't upcoming work"),
      ("TANK", "TANK isn't upcoming work"),
      ("PUMP", "PUMP isn't upcoming work"),
      ("SHED", "there's no pour or work SHED"),
      ("PLINTH", was_cancelled),
    ] {
      expect cancel_work(work) == refusal([problem, "nothing was recorded"])
    }

    expect permit_by_inspector("PLINTH") == refusal([was_cancelled, "nothing was recorded"])
    expect permit_by_engineer("PLINTH") == refusal([was_cancelled, "nothing was recorded"])
    expect saved_project() == before
  })
}

test "cancelling takes a name and a reason" with scenarios {
  with_plant_room(() => {
    for options in ["", "--by Bo", "--reason cut", "--by ' ' --reason cut", "--by Bo --reason ''"] {
      expect run_command("cancel PLINTH {options}").exit_code == 2
    }

    expect saved_project() == plant_room
  })
}

test "cancelling records the withdrawals that time has caused, as any command does" with scenarios {
  with_plant_room(() => {
    expect run_command("cancel PLINTH --by Bo --reason cut --today 2027-01-30").stdout
      == "{plinth_cancelled}Permit withdrawn: PLINTH.\nPermit withdrawn: TANK.\n"
    expect run_command("show PLINTH").stdout == """
      PLINTH (Plant plinth, cancelled)
        Permitted by Inspector on 2027-01-08
        Permit withdrawn on 2027-01-30: SLAB-1 is overdue for its 28-day results
        Cancelled by Bo on 2027-01-30: cut

      """
  })
}

test "a later failure doesn't hold cancelled work, or withdraw its permit" with scenarios {
  with_plant_room(() => {
    expect cancel_work("PLINTH").exit_code == 0
    expect run_command("decide rejected SLAB-1 --engineer Ada --reason cracks").stdout
      == "Recorded SLAB-1 as rejected.\nPermit withdrawn: TANK.\n"
    expect not run_command("report").stdout.contains("PLINTH")
  })
}

test "whatever fails, work is cancelled and loses its links together" with scenarios {
  with_plant_room(() => { check_all_or_nothing("cancel PLINTH --by Bo --reason cut") })
}

test "no sheet can name cancelled work" with scenarios {
  with_plant_room(() => {
    expect cancel_work("PLINTH").exit_code == 0
    before = saved_project()
    work = "work,planned,description,done\nPUMP,2027-01-15,Pump set,"
    pours = "{pour_columns}\nP3,C30,2027-01-09,,3A"
    supports = "{support_columns}\nRAFT,TANK,"
    sheets: List<(Str, Str, Str)> = [
      ("work", work, "PLINTH,2027-01-12,Plant plinth,"),
      ("work", work, "plinth,2027-01-08,,yes"),
      ("pours", pours, "PLINTH,C30,2027-01-09,,4A"),
      ("pours --amend", pours, "PLINTH,C30,2027-01-09,,4A"),
      ("supports", supports, "PLINTH,PUMP,"),
      ("supports", supports, "SLAB-1,PLINTH,15"),
      ("supports", supports, "SHED,PLINTH,"),
    ]

    for (kind, start, row) in sheets {
      expect load_sheet(kind, [start, row])
        == refusal(["line 3: {was_cancelled}", "nothing was loaded"])
    }

    expect load_sheet("work", [work, "PLINTH\u{ad},2027-01-12,,"]).stderr
      .contains("looks like PLINTH")
    expect saved_project() == before
  })
}

test "a cancellation and another command on the same work act as if they took turns"
    with scenarios {
  with_plant_room(() => {
    write_file("link.csv", "{support_columns}\nSTRIKE-1,TANK,")
    write_file("pour.csv", "{pour_columns}\nSTRIKE-1,C30,2027-01-09,,3A")
    other = each(
      "load supports link.csv",
      "load pours pour.csv",
      "permit STRIKE-1 --by Cy",
      "cancel STRIKE-1 --by Cy --reason moved",
      "decide rejected SLAB-1 --engineer Ada --reason cracks",
    )

    check_concurrent("cancel STRIKE-1 --by Bo --reason cut", "{other}")
  })
}

test "cancelling is no way around a flag" with scenarios {
  with_plant_room(() => {
    expect run_command("decide rejected SLAB-1 --engineer Ada --reason cracks").exit_code == 0

    // PUMP would still be held by RAFT, but a decision on RAFT alone would then free it.
    if each(false, true) {
      expect run_command("decide rejected RAFT --engineer Ada --reason cracks").exit_code == 0
    }

    before = saved_project()
    expect cancel_work("PLINTH") == refusal([
      "SLAB-1 is flagged, and holds PUMP only through PLINTH, so PLINTH stays until an engineer decides",
      "nothing was recorded",
    ])
    expect saved_project() == before

    expect run_command("decide repaired SLAB-1 --engineer Ada --reason grout").exit_code == 0
    expect cancel_work("PLINTH") == CommandResult { stdout: plinth_cancelled }
  })
}

test "held work can be cancelled if that frees nothing else" with scenarios {
  with_plant_room(() => {
    expect run_command("decide rejected SLAB-1 --engineer Ada --reason cracks").exit_code == 0
    expect cancel_work("PUMP") == CommandResult { stdout: "Cancelled PUMP.\n" }
    expect cancel_work("PLINTH").stdout
      == "Cancelled PLINTH.\nTANK no longer rests directly on PLINTH.\n"
    expect listed_on("2027-01-09")["TANK"].state == "HELD"
  })
}

test "a void result counts against a need until there's a later test" with scenarios {
  cases: List<(List<Str>, Text)> = [
    (["X,2027-01-05,14", "Y,2027-01-05,21"], w_waits("14.00")),
    (["X,2027-01-03,14", "Y,2027-01-05,21"], w_is_ready),
    (["X,2027-01-05,14", "Y,2027-01-03,21"], w_waits("14.00")),
    (["X,2027-01-05,30", "Y,2027-01-03,15"], w_waits("15.00")),
    (["X,2027-01-05,30"], w_waits("nothing")),
    (["E,2026-12-31,14", "Y,2026-12-31,21"], w_waits("14.00")),
  ]

  // The first result is the one that's voided.
  (results, listing) = cases[each(0..cases.size)]
  with_need_of_20(results, () => {
    sample = results[0].cut(',').0
    expect run_command("void {sample} --by Bo --reason chipped").stdout == "Voided {sample}.\n"
    expect run_command("ready").stdout == listing
  })
}

test "a void 28-day result doesn't count against a need" with scenarios {
  with_columns_planned(() => {
    expect load_supports(["P1,W1,30"]).exit_code == 0
    rows = [result_columns, "1A,2027-03-29,27", "1B,2027-03-29,35"]
    expect load_sheet("results", rows).exit_code == 0
    expect void_sample("1A") == "Voided 1A.\n{p1_failed}"
    expect decide_on("P1", "accepted").starts_with("Recorded")
    expect listed_on("2027-06-01")["W1"].state == "READY"
  })
}

test "a sheet that builds on a failed pour is loaded, and says so once" with scenarios {
  with_failed_column(() => {
    pours = [pour_columns, "SLAB,C30,2027-01-09,,2A", "PAD,C30,2027-01-09,,3A"]
    expect load_sheet("pours", pours)
      == CommandResult { stdout: "Loaded 2 rows.\nBuilt on a failed pour: SLAB. See the report.\n" }

    expect load_sheet("pours", pours).stdout == "Loaded 2 rows.\n"
    expect load_sheet("work", [
      "work,planned,done,Gang",
      "WALL,2027-01-09,yes,A",
      "FENCE,2027-01-09,yes,A",
      "BEAM,2027-01-09,yes,B",
      "ROOF,2027-01-21,no,B",
    ]).stdout
      == "Loaded 4 rows.\nIgnored columns: Gang.\nBuilt on a failed pour: BEAM, WALL. See the report.\n"
    expect load_supports(["COL,SLAB,", "SLAB,PAD,"]).stdout
      == "Loaded 2 rows.\nBuilt on a failed pour: PAD. See the report.\n"
  })
}

test "a sheet that fails a pour names what's built on it, in its place among the lines"
    with scenarios {
  with_columns_planned(() => {
    expect load_sheet("work", ["work,planned,done", "W2,2027-03-05,yes"]).exit_code == 0
    expect load_supports(["P1,W2,"]).exit_code == 0
    expect permit_by_engineer("W1").exit_code == 0
    expect run_command("void 1A --by Bo --reason lost").stdout == "Voided 1A.\n"

    // This leaves P1 with no 28-day sample that can count.
    rows: List<Str> = ["{pour_columns},Gang", "P1,C30,2027-03-01,1E,1A,A"]
    expect load_sheet("pours --amend", rows).stdout == """
      Loaded 1 row.
      Ignored columns: Gang.
      Newly FAILED: P1. See the report.
      Built on a failed pour: W2. See the report.
      Permit withdrawn: W1.

      """
  })
}

fn reported_as_built() -> List<Text> {
  rows = report.section_rows(run_command("report").stdout, "Already built on a failed pour:")
  rows.map(row => copy row.cut(' ').0)
}

// Pours some work, or links any two names, though it may be refused.
fn random_building(edit rng: random.Rng, work: Str) -> Text {
  if rng.below(3) == 0 {
    write_file("sheet.csv", "{pour_columns}\n{work},C30,2027-01-09,,{work}A")
    return "load pours sheet.csv"
  }

  support = pick(edit rng, "COL-G PAD BEAM-1 CRANE")
  write_file("sheet.csv", "support,carries\n{support},{pick(edit rng, "{work} RAFT CORE-1")}")
  "load supports sheet.csv"
}

test "a pours, work or supports sheet names all that it adds to what's built on a failed pour" (
  seed: u64,
) with scenarios {
  set_time_limit(120s)
  with_rising_building(() => {
    var rng = random.new(seed), before = reported_as_built()
    for _ in 0..15 {
      work = pick(edit rng, "WALL-1 COL-1 CRANE BEAM-1 SLAB-2")
      command = if rng.below(3) == 0 {
        random_building(edit rng, work)
      } else {
        random_command(edit rng, work, january_9)
      }

      output = run_command(command).stdout
      now = reported_as_built()
      added = now.filter(name => not before.has(name)).sorted()
      is_named = not added.is_empty()
        and ["pours", "work", "supports"].any(kind => command.starts_with("load {kind}"))
      expect output.count("Built on") == if is_named { 1 } else { 0 }
      expect not is_named
        or output.contains("\nBuilt on a failed pour: {added.join(", ")}. See the report.\n")
      before = now
    }
  })
}

test "new dates leave work done and described, and the permits above it standing" with scenarios {
  with_mix(january_9, () => {
    plan = ["work,planned,description,done", "W,2027-01-05,Wall,yes", "X,2027-01-12,Roof,"]
    expect load_sheet("work", plan).exit_code == 0
    expect load_supports(["W,X,"]).exit_code == 0
    expect permit_by_inspector("X").exit_code == 0

    dates = [
      "work,planned,description", "W,2027-01-06,Wall", "X,2027-01-14,", "Z,2027-01-15,Gutters",
    ]
    expect load_sheet("work", dates) == CommandResult { stdout: "Loaded 3 rows.\n" }
    expect run_command("ready").stdout == """
      X (Roof, planned for 2027-01-14): PERMITTED
      Z (Gutters, planned for 2027-01-15): READY

      """
    expect load_sheet("work", ["work,planned,done", "W,2027-01-06,no"]).stdout
      == "Loaded 1 row.\nPermit withdrawn: X.\n"
    expect run_command("ready").stdout.starts_with("W (Wall, planned for 2027-01-06): READY\n")
  })
}
