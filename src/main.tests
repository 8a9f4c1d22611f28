// A scene runs the real main on a simulated machine. These are about the command line itself, and
// scenes/ has a file for each other subject.
import random
import server/scenarios {
  CommandResult, check_all_or_nothing, check_concurrent, checkpoint, move_clock, run_command,
  start_command, write_file,
}
import ./scenes/helpers {
  Listed, listed_on, load_sheet, mix_columns, permit_by_engineer, permit_by_inspector, pick,
  pour_columns, refusal, result_columns, saved_project, support_columns,
}
import ./scenes/sites { with_mix, with_rising_building }

pub const january_9: time.Date = time.Date.of(2027, 1, 9) else panic("that's a date")
pub const june_1: time.Date = time.Date.of(2027, 6, 1) else panic("that's a date")

// Sets the machine's clock, so a command needs `--today` only to act on another day.
pub fn with_empty_folder(today: time.Date = june_1, scene: fn()) {
  scenarios.run(main, autostart: false, () => {
    move_clock(today.start_of_day() - Moment.from_ms(checkpoint().at) + 12h)
    scene()
  })
}

test "--project keeps another site apart" with scenarios {
  with_mix(() => {
    write_file("other.csv", "{mix_columns}\nC40,36,40,3,1.3")
    expect run_command("--project other.json load mixes other.csv").exit_code == 0
    expect run_command("mixes --project other.json").stdout.contains("C40")
    expect not run_command("mixes").stdout.contains("C40")
  })
}

test "a reader that goes away ends the tool with 141" with scenarios {
  with_mix(() => {
    process = start_command("mixes")
    process.close_output()
    expect process.wait_for_exit(1m) == 141
  })
}

test "the help names each kind of sheet and verdict" with scenarios {
  with_empty_folder(() => {
    expect run_command("load --help").stdout.contains("mixes, pours, results, work or supports")
    expect run_command("decide --help").stdout.contains("accepted or repaired")
  })
}

// The model of permits is just the words that each one covers. Returns the work that loses its own.
fn drop_lapsed(edit covers: Map<Text, List<Text>>, listed: Map<Text, Listed>) -> List<Text> {
  lapsed = covers.keys().filter(work => {
    listed.get(work) is some(found)
      and (found.state == "HELD" or found.reasons.any(reason => not covers[work].has(reason)))
  })

  covers.retain((work, _) => not lapsed.has(work))
  for work, found in listed { expect (found.state == "PERMITTED") == covers.has(work) }
  lapsed
}

// Any command that saves, though it may be refused.
fn random_command(edit rng: random.Rng, work: Str, date: time.Date) -> Text {
  pour = pick(edit rng, "RAFT COL-G PAD CORE-1 SLAB-1")
  sample = pick(edit rng, "1A 3A 4E 4A 5E 5A 5X 5Y 5Z")
  (kind, sheet): (Str, Text) = match rng.below(14) {
    0 | 1 => return "permit {work} --by Bo"
    2..=5 => return "permit {work} --engineer Ada --reason props"
    6 => return "void {sample} --by Bo --reason odd"
    7 => return "decide {pick(edit rng, "accepted rejected")} {pour} --engineer Ada --reason cores"
    8 => return "unlink {pour} {work}"
    9 => ("supports", "{support_columns}\n{pour},{work},{pick(edit rng, "0 20 25")}")
    10 => ("work", "work,planned,done\n{work},2027-01-12,{pick(edit rng, "yes no")}")
    11 => return "cancel {work} --by Bo --reason cut"
    else => ("results", "{result_columns}\n{sample},{date},{pick(edit rng, "19 23 38")}")
  }

  write_file("sheet.csv", sheet)
  "load {kind} sheet.csv"
}

test "permits stand, and are withdrawn, as a model says through any commands" (seed: u64)
    with scenarios {
  set_time_limit(120s)
  with_rising_building(() => {
    var rng = random.new(seed), covers = Map<Text, List<Text>>()
    var date = time.Date.of(2027, 1, 20) else panic("that's a date")
    for _ in 0..20 {
      date = date.plus_days(rng.below(3)) else panic("the day is in the calendar")
      before = listed_on("{date}")
      var now = copy covers
      lapsed = drop_lapsed(edit now, before)

      work = pick(edit rng, "WALL-1 STRIKE-1 COL-1 CORE-2 CRANE SLAB-2")
      command = random_command(edit rng, work, date)
      answer = run_command("{command} --today {date}")
      if command.starts_with("permit") {
        state = before.get(work)?.state else "done"
        is_allowed = state == "READY" or (state == "WAIT" and command.contains("--engineer"))
        expect answer.exit_code == if is_allowed { 0 } else { 1 }
        if is_allowed { now[work] = before[work].reasons }
      }

      if answer.exit_code == 1 { continue }
      expect answer.exit_code == 0
      ended = lapsed + drop_lapsed(edit now, listed_on("{date}"))
      lines =
        ended.filter(each => not now.has(each)).sorted().map(each => "Permit withdrawn: {each}.\n")
      expect answer.stdout.ends_with(lines.join(""))
        and answer.stdout.count("withdrawn") == lines.size
      covers = now
    }
  })
}

// This was saved before work could be cancelled. PLINTH rests on SLAB-1 and carries TANK and PUMP,
// which rest on SLAB-1 and RAFT too. PLINTH has an inspector's permit, and TANK an engineer's.
const plant_room: Str = embed "fixtures/before_cancelling.json"

fn with_plant_room(scene: fn()) {
  with_empty_folder(january_9, () => {
    write_file("concrete.json", plant_room)
    scene()
  })
}

fn cancel_work(work: Str) -> CommandResult {
  run_command("cancel {work} --by Inspector --reason 'Plant layout changed'")
}

const plinth_cancelled: Str = """
  Cancelled PLINTH.
  PUMP no longer rests directly on PLINTH.
  TANK no longer rests directly on PLINTH.

  """

const was_cancelled: Str = "PLINTH was cancelled by Inspector on 2027-01-09: Plant layout changed"

test "cancelled work loses its links and needs, and nothing waits for it" with scenarios {
  with_plant_room(() => {
    expect cancel_work("PLINTH") == CommandResult { stdout: plinth_cancelled }
    expect run_command("ready").stdout == """
      STRIKE-1 (Strike level 1, planned for 2027-01-11): READY
      TANK (Water tank, planned for 2027-01-14): PERMITTED
        SLAB-1 has shown 22.00, and needs 25.00
      PUMP (Pump set, planned for 2027-01-15): READY

      """
    expect run_command("show PLINTH").stdout == """
      PLINTH (Plant plinth, cancelled)
        Permitted by Inspector on 2027-01-08
        Cancelled by Inspector on 2027-01-09: Plant layout changed

      """
    expect run_command("show TANK").stdout == """
      TANK (Water tank, planned for 2027-01-14)
        Rests directly on: SLAB-1
        Needs SLAB-1 to show 25.00
        Permitted by engineer Engineer on 2027-01-08: Left empty
          This covers: PLINTH isn't done
          This covers: SLAB-1 has shown 22.00, and needs 25.00

      """
    expect cancel_work("pump") == CommandResult { stdout: "Cancelled PUMP.\n" }
  })
}

test "only upcoming work can be cancelled, and it can't be permitted afterwards" with scenarios {
  with_plant_room(() => {
    expect cancel_work("PLINTH").exit_code == 0
    expect load_sheet("work", ["work,planned,done", "PUMP,2027-01-08,yes"]).exit_code == 0
    expect load_sheet("pours", [pour_columns, "TANK,C30,2027-01-09,,3A"]).exit_code == 0
    before = saved_project()
    for (work, problem) in [
      ("SLAB-1", "SLAB-1 isn't upcoming work"),
      ("TANK", "TANK isn't upcoming work"),
      ("PUMP", "PUMP isn't upcoming work"),
      ("SHED", "there's no pour or work SHED"),
      ("PLINTH", was_cancelled),
    ] {
      expect cancel_work(work) == refusal([problem, "nothing was recorded"])
    }

    expect permit_by_inspector("PLINTH") == refusal([was_cancelled, "nothing was recorded"])
    expect permit_by_engineer("PLINTH") == refusal([was_cancelled, "nothing was recorded"])
    expect saved_project() == before
  })
}

test "cancelling takes a name and a reason" with scenarios {
  with_plant_room(() => {
    for options in ["", "--by Bo", "--reason cut", "--by ' ' --reason cut", "--by Bo --reason ''"] {
      expect run_command("cancel PLINTH {options}").exit_code == 2
    }

    expect saved_project() == plant_room
  })
}

test "cancelling records the withdrawals that time has caused, as any command does" with scenarios {
  with_plant_room(() => {
    expect run_command("cancel PLINTH --by Bo --reason cut --today 2027-01-30").stdout
      == "{plinth_cancelled}Permit withdrawn: PLINTH.\nPermit withdrawn: TANK.\n"
    expect run_command("show PLINTH").stdout == """
      PLINTH (Plant plinth, cancelled)
        Permitted by Inspector on 2027-01-08
        Permit withdrawn on 2027-01-30: SLAB-1 is overdue for its 28-day results
        Cancelled by Bo on 2027-01-30: cut

      """
  })
}

test "a later failure doesn't hold cancelled work, or withdraw its permit" with scenarios {
  with_plant_room(() => {
    expect cancel_work("PLINTH").exit_code == 0
    expect run_command("decide rejected SLAB-1 --engineer Ada --reason cracks").stdout
      == "Recorded SLAB-1 as rejected.\nPermit withdrawn: TANK.\n"
    expect not run_command("report").stdout.contains("PLINTH")
  })
}

test "whatever fails, work is cancelled and loses its links together" with scenarios {
  with_plant_room(() => { check_all_or_nothing("cancel PLINTH --by Bo --reason cut") })
}

test "no sheet can name cancelled work" with scenarios {
  with_plant_room(() => {
    expect cancel_work("PLINTH").exit_code == 0
    before = saved_project()
    work = "work,planned,description,done\nPUMP,2027-01-15,Pump set,"
    pours = "{pour_columns}\nP3,C30,2027-01-09,,3A"
    supports = "{support_columns}\nRAFT,TANK,"
    sheets: List<(Str, Str, Str)> = [
      ("work", work, "PLINTH,2027-01-12,Plant plinth,"),
      ("work", work, "plinth,2027-01-08,,yes"),
      ("pours", pours, "PLINTH,C30,2027-01-09,,4A"),
      ("pours --amend", pours, "PLINTH,C30,2027-01-09,,4A"),
      ("supports", supports, "PLINTH,PUMP,"),
      ("supports", supports, "SLAB-1,PLINTH,15"),
      ("supports", supports, "SHED,PLINTH,"),
    ]

    for (kind, start, row) in sheets {
      expect load_sheet(kind, [start, row])
        == refusal(["line 3: {was_cancelled}", "nothing was loaded"])
    }

    expect load_sheet("work", [work, "PLINTH\u{ad},2027-01-12,,"]).stderr
      .contains("looks like PLINTH")
    expect saved_project() == before
  })
}

test "a cancellation and another command on the same work act as if they took turns"
    with scenarios {
  with_plant_room(() => {
    write_file("link.csv", "{support_columns}\nSTRIKE-1,TANK,")
    write_file("pour.csv", "{pour_columns}\nSTRIKE-1,C30,2027-01-09,,3A")
    other = each(
      "load supports link.csv",
      "load pours pour.csv",
      "permit STRIKE-1 --by Cy",
      "cancel STRIKE-1 --by Cy --reason moved",
      "decide rejected SLAB-1 --engineer Ada --reason cracks",
    )

    check_concurrent("cancel STRIKE-1 --by Bo --reason cut", "{other}")
  })
}

test "cancelling is no way around a flag" with scenarios {
  with_plant_room(() => {
    expect run_command("decide rejected SLAB-1 --engineer Ada --reason cracks").exit_code == 0

    // PUMP would still be held by RAFT, but a decision on RAFT alone would then free it.
    if each(false, true) {
      expect run_command("decide rejected RAFT --engineer Ada --reason cracks").exit_code == 0
    }

    before = saved_project()
    expect cancel_work("PLINTH") == refusal([
      "SLAB-1 is flagged, and holds PUMP only through PLINTH, so PLINTH stays until an engineer decides",
      "nothing was recorded",
    ])
    expect saved_project() == before

    expect run_command("decide repaired SLAB-1 --engineer Ada --reason grout").exit_code == 0
    expect cancel_work("PLINTH") == CommandResult { stdout: plinth_cancelled }
  })
}

test "held work can be cancelled if that frees nothing else" with scenarios {
  with_plant_room(() => {
    expect run_command("decide rejected SLAB-1 --engineer Ada --reason cracks").exit_code == 0
    expect cancel_work("PUMP") == CommandResult { stdout: "Cancelled PUMP.\n" }
    expect cancel_work("PLINTH").stdout
      == "Cancelled PLINTH.\nTANK no longer rests directly on PLINTH.\n"
    expect listed_on("2027-01-09")["TANK"].state == "HELD"
  })
}

fn reported_as_built() -> List<Text> {
  rows = report.section_rows(run_command("report").stdout, "Already built on a failed pour:")
  rows.map(row => copy row.cut(' ').0)
}

// Pours some work, or links any two names, though it may be refused.
fn random_building(edit rng: random.Rng, work: Str) -> Text {
  if rng.below(3) == 0 {
    write_file("sheet.csv", "{pour_columns}\n{work},C30,2027-01-09,,{work}A")
    return "load pours sheet.csv"
  }

  support = pick(edit rng, "COL-G PAD BEAM-1 CRANE")
  write_file("sheet.csv", "support,carries\n{support},{pick(edit rng, "{work} RAFT CORE-1")}")
  "load supports sheet.csv"
}

test "a pours, work or supports sheet names all that it adds to what's built on a failed pour" (
  seed: u64,
) with scenarios {
  set_time_limit(120s)
  with_rising_building(() => {
    var rng = random.new(seed), before = reported_as_built()
    for _ in 0..15 {
      work = pick(edit rng, "WALL-1 COL-1 CRANE BEAM-1 SLAB-2")
      command = if rng.below(3) == 0 {
        random_building(edit rng, work)
      } else {
        random_command(edit rng, work, january_9)
      }

      output = run_command(command).stdout
      now = reported_as_built()
      added = now.filter(name => not before.has(name)).sorted()
      is_named = not added.is_empty()
        and ["pours", "work", "supports"].any(kind => command.starts_with("load {kind}"))
      expect output.count("Built on") == if is_named { 1 } else { 0 }
      expect not is_named
        or output.contains("\nBuilt on a failed pour: {added.join(", ")}. See the report.\n")
      before = now
    }
  })
}
