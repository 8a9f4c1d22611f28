// Rules that have to hold through any run of commands.
import random
import time
import server/scenarios { run_command, write_file }
import ../main { january_9 }
import ../report
import ./helpers { Listed, listed_on, pick, pour_columns, result_columns, support_columns }
import ./sites { with_rising_building }

// Any command that saves, though it may be refused.
fn random_command(edit rng: random.Rng, work: Str, date: time.Date) -> Text {
  pour = pick(edit rng, "RAFT COL-G PAD CORE-1 SLAB-1")
  sample = pick(edit rng, "1A 3A 4E 4A 5E 5A 5X 5Y 5Z")
  (kind, sheet): (Str, Text) = match rng.below(14) {
    0 | 1 => return "permit {work} --by Bo"
    2..=5 => return "permit {work} --engineer Ada --reason props"
    6 => return "void {sample} --by Bo --reason odd"
    7 => return "decide {pick(edit rng, "accepted rejected")} {pour} --engineer Ada --reason cores"
    8 => return "unlink {pour} {work}"
    9 => ("supports", "{support_columns}\n{pour},{work},{pick(edit rng, "0 20 25")}")
    10 => ("work", "work,planned,done\n{work},2027-01-12,{pick(edit rng, "yes no")}")
    11 => return "cancel {work} --by Bo --reason cut"
    else => ("results", "{result_columns}\n{sample},{date},{pick(edit rng, "19 23 38")}")
  }

  write_file("sheet.csv", sheet)
  "load {kind} sheet.csv"
}

// The model of permits is just the words that each one covers. Returns the work that loses its own.
fn drop_lapsed(edit covers: Map<Text, List<Text>>, listed: Map<Text, Listed>) -> List<Text> {
  lapsed = covers.keys().filter(work => {
    listed.get(work) is some(found)
      and (found.state == "HELD" or found.reasons.any(reason => not covers[work].has(reason)))
  })

  covers.retain((work, _) => not lapsed.has(work))
  for work, found in listed { expect (found.state == "PERMITTED") == covers.has(work) }
  lapsed
}

test "permits stand, and are withdrawn, as a model says through any commands" (seed: u64)
    with scenarios {
  set_time_limit(120s)
  with_rising_building(() => {
    var rng = random.new(seed), covers = Map<Text, List<Text>>()
    var date = time.Date.of(2027, 1, 20) else panic("that's a date")
    for _ in 0..20 {
      date = date.plus_days(rng.below(3)) else panic("the day is in the calendar")
      before = listed_on("{date}")
      var now = copy covers
      lapsed = drop_lapsed(edit now, before)

      work = pick(edit rng, "WALL-1 STRIKE-1 COL-1 CORE-2 CRANE SLAB-2")
      command = random_command(edit rng, work, date)
      answer = run_command("{command} --today {date}")
      if command.starts_with("permit") {
        state = before.get(work)?.state else "done"
        is_allowed = state == "READY" or (state == "WAIT" and command.contains("--engineer"))
        expect answer.exit_code == if is_allowed { 0 } else { 1 }
        if is_allowed { now[work] = before[work].reasons }
      }

      if answer.exit_code == 1 { continue }
      expect answer.exit_code == 0
      ended = lapsed + drop_lapsed(edit now, listed_on("{date}"))
      lines =
        ended.filter(each => not now.has(each)).sorted().map(each => "Permit withdrawn: {each}.\n")
      expect answer.stdout.ends_with(lines.join(""))
        and answer.stdout.count("withdrawn") == lines.size
      covers = now
    }
  })
}

fn reported_as_built() -> List<Text> {
  rows = report.section_rows(run_command("report").stdout, "Already built on a failed pour:")
  rows.map(row => copy row.cut(' ').0)
}

// Pours some work, or links any two names, though it may be refused.
fn random_building(edit rng: random.Rng, work: Str) -> Text {
  if rng.below(3) == 0 {
    write_file("sheet.csv", "{pour_columns}\n{work},C30,2027-01-09,,{work}A")
    return "load pours sheet.csv"
  }

  support = pick(edit rng, "COL-G PAD BEAM-1 CRANE")
  write_file("sheet.csv", "support,carries\n{support},{pick(edit rng, "{work} RAFT CORE-1")}")
  "load supports sheet.csv"
}

test "a pours, work or supports sheet names all that it adds to what's built on a failed pour" (
  seed: u64,
) with scenarios {
  set_time_limit(120s)
  with_rising_building(() => {
    var rng = random.new(seed), before = reported_as_built()
    for _ in 0..15 {
      work = pick(edit rng, "WALL-1 COL-1 CRANE BEAM-1 SLAB-2")
      command = if rng.below(3) == 0 {
        random_building(edit rng, work)
      } else {
        random_command(edit rng, work, january_9)
      }

      output = run_command(command).stdout
      now = reported_as_built()
      added = now.filter(name => not before.has(name)).sorted()
      is_named = not added.is_empty()
        and ["pours", "work", "supports"].any(kind => command.starts_with("load {kind}"))
      expect output.count("Built on") == if is_named { 1 } else { 0 }
      expect not is_named
        or output.contains("\nBuilt on a failed pour: {added.join(", ")}. See the report.\n")
      before = now
    }
  })
}
