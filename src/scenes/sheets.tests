// Reading any kind of sheet: its columns, cells and blank rows.
import random
import server/scenarios { CommandResult, run_command, write_file }
import ../sheets
import ./helpers {
  extra_columns, load_sheet, mix_columns, pick, pour_columns, refusal, result_columns,
  saved_project, support_columns,
}
import ./sites { with_columns_planned, with_failed_column, with_mix }

test "a sheet may come from a spreadsheet, and may be loaded twice" with scenarios {
  with_mix(() => {
    before = saved_project()
    columns = "\u{feff}Note, Mix ,Min_Result,min_average,average_of,starting_gain\r"
    expect load_sheet("mixes", [columns, "\"a, b\", c30 ,26.50,30,3,1.4\r", ""]).exit_code == 0
    expect saved_project() == before
  })
}

test "a sheet with bad rows loads nothing, and each is named" with scenarios {
  with_mix(() => {
    before = saved_project()
    rows = [mix_columns, "C40,36,40,3,1.3", "C30,20,30,3,1.4", "C50,46,50,0,1.3", "C60"]
    expect load_sheet("mixes", rows) == refusal([
      "line 3: mix C30 is already recorded with other limits",
      "line 4: average_of: must be at least 1",
      "line 5: a row has a different number of cells than the header",
      "nothing was loaded",
    ])
    expect saved_project() == before
  })
}

test "a sheet of the wrong kind is refused, even with no rows" with scenarios {
  with_mix(() => {
    expect load_sheet("mixes", ["mix,average_of,min_result"]) == refusal([
      "the first line lacks these columns: min_average, starting_gain",
      "nothing was loaded",
    ])
  })
}

test "a load names the columns that it ignored, and doesn't guess at them" with scenarios {
  with_columns_planned(() => {
    expect load_sheet("supports", ["Support,carries,need, Drawing ,", "P1,W1,40,S-101,"])
      == CommandResult { stdout: "Loaded 1 row.\nIgnored columns: need, Drawing.\n" }
    expect not run_command("show W1").stdout.contains("Needs")
  })
}

test "an ignored heading can't pass for a line of output, and a refusal names none" with scenarios {
  with_columns_planned(() => {
    columns: Str = "support,carries,\"Notes\nNewly FAILED\",\u{a0}"
    expect load_sheet("supports", [columns]).stdout
      == "Loaded 0 rows.\nIgnored columns: Notes\u{fffd}Newly FAILED.\n"
    expect load_sheet("supports", [columns, "P1,W9,,"])
      == refusal(["line 3: there's no pour or work W9", "nothing was loaded"])
  })
}

test "an hour may have one digit, and a row of only commas is skipped" with scenarios {
  with_failed_column(() => {
    expect load_sheet("pours", [
      "pour,mix,date,time,samples_7,samples_28",
      "SLAB,C30,2027-01-09,8:00,,2A",
      ",,,,,",
      "PAD,C30,2027-01-09,9:30:00,,3A",
      ",,,,,",
    ]).stdout == "Loaded 2 rows.\nBuilt on a failed pour: SLAB. See the report.\n"
    expect run_command("show PAD").stdout == """
      PAD (C30, poured 2027-01-09 09:30)
        Status: awaiting results
        28-day sample 3A: due on 2027-02-06

      """
    expect load_sheet("supports", ["support,carries", "COL,SLAB", ",", "SLAB,PAD"]).stdout
      == "Loaded 2 rows.\nBuilt on a failed pour: PAD. See the report.\n"
  })
}

test "rows that are nearly blank, and times that are nearly right, are still refused"
    with scenarios {
  with_mix(() => {
    expect load_sheet("pours", [
      "{pour_columns},time,note",
      ",,,,,,",
      ",,,,,,late",
      "P1,C30,2027-03-01,,1C,8:0,",
      "P2,C30,2027-03-01,,2C,8,",
      "P3,C30,2027-03-01,,3C,:30,",
      "P4,C30,2027-03-01,,4C,008:00,",
      "P5,C30,2027-03-01,,5C,8:00 PM,",
      ",,",
    ])
      == refusal([
        "line 3: pour: must be a name with no spaces, commas or semicolons",
        "line 4: time: must be a time of day, such as 09:30",
        "line 5: time: must be a time of day, such as 09:30",
        "line 6: time: must be a time of day, such as 09:30",
        "line 7: time: must be a time of day, such as 09:30",
        "line 8: time: must be a time of day, such as 09:30",
        "line 9: a row has a different number of cells than the header",
        "nothing was loaded",
      ])
  })
}

test "a date may have midnight or a time zone after it, but no other time" with scenarios {
  with_mix(() => {
    for after in [" 00:00:00", "T0:00:00.000", "Z", "+01:00", "-5:00"] {
      expect load_sheet("work", ["work,planned", "W,2027-06-02{after}"]).exit_code == 0
      expect run_command("show W").stdout == "W (planned for 2027-06-02)\n"
    }

    wrong = [" 1:00:00", " 0:00", " 0:00:00.1", "T00:00:00Z", "+24:00", "+01:00:00", "0"]
    for cell in wrong.map(after => "2027-06-02{after}") + ["", "2027-02-30"] {
      expect load_sheet("work", ["work,planned", "W,{cell}"])
        == refusal(["line 2: planned: must be a date, such as 2026-01-02", "nothing was loaded"])
    }
  })
}

test "the bad cell that's named doesn't depend on the order of the columns" with scenarios {
  with_mix(() => {
    expect load_sheet("pours", [
      "time,date,samples_7,samples_28,mix,pour",
      "noon,soon,,1C,C30,P 1",
      "noon,soon,,2C,C30,P2",
      "noon,9999-01-01,,3C,C30,P3",
    ])
      == refusal([
        "line 2: pour: must be a name with no spaces, commas or semicolons",
        "line 3: date: must be a date, such as 2026-01-02",
        "line 4: date: isn't valid",
        "nothing was loaded",
      ])
  })
}

data Column { heading: Text, cell: Text }

// A sheet of one row that `with_columns_planned` can load, with every column that README.md lists.
fn full_sheet(kind: sheets.Kind) -> List<Column> {
  (headings, row): (Text, Str) = match kind {
    :mixes => (mix_columns, "C40,36,40,3,1.3")
    :pours => ("{extra_columns},time,location", "P2,C30,2027-03-02,2A,2C,2X,08:00,Core")
    :results => (result_columns, "1E,2027-03-08,24")
    :work => ("work,planned,description,done", "W2,2027-06-03,Wall,yes")
    :supports => (support_columns, "P1,W1,40")
  }

  cells = row.split(',').list()
  List.filled_by(cells.size, at => Column {
    heading: headings.split(',').list()[at],
    cell: cells[at],
  })
}

fn lines_of(columns: [Column]) -> List<Text> {
  [columns.map(each => each.heading).join(","), columns.map(each => each.cell).join(",")]
}

// Returns how the load ends and what it saves, and then puts the project back.
fn try_sheet(kind: sheets.Kind, lines: [Text]) -> (CommandResult, Text) {
  before = saved_project()
  answer = load_sheet(kind.name, lines.map(line => line[..]))
  saved = saved_project()
  write_file("concrete.json", before)
  (answer, saved)
}

test "each column of any sheet is read, or named as ignored, or has no heading" (
  kind: sheets.Kind,
  seed: u64,
) with scenarios {
  with_columns_planned(() => {
    var rng = random.new(seed), columns = full_sheet(kind)
    known = columns.map(each => each.heading)
    for edit column in columns {
      is_optional = "time location samples_extra description done needs".words().has(column.heading)
      if is_optional and rng.below(2) == 0 { column.heading += pick(edit rng, "s _ \u{e9}") }
    }

    // Another kind's columns are unknown here.
    for other in full_sheet(sheets.Kind.all[rng.below(5)]) {
      if not known.has(other.heading) and rng.below(2) == 0 { columns.push(other) }
    }

    for _ in 0..rng.below(3) { columns.push(Column { heading: "", cell: "note" }) }
    rng.shuffle(edit columns)
    used = columns.filter(each => known.has(each.heading))
    var ignored = List<Text>()
    for at, edit column in columns {
      written: Text = if rng.below(2) == 0 { column.heading.upper_ascii() } else { column.heading }
      if written != "" and not known.has(column.heading) { ignored.push(written) }
      column.heading = if rng.below(2) == 0 { written } else { "{" ".repeat(at)}{written}\t" }
    }

    line: Text = if ignored.is_empty() { "" } else { "Ignored columns: {ignored.join(", ")}.\n" }
    (answer, saved) = try_sheet(kind, lines_of(columns))
    expect answer == CommandResult { stdout: "Loaded 1 row.\n{line}" }
    expect saved == try_sheet(kind, lines_of(used)).1
  })
}

type Hour = Int where 0 <= it < 24

// The plain sheet has an empty line for each blank row, so that its line numbers are the same.
test "short hours and blank rows change nothing about any sheet" (
  kind: sheets.Kind,
  hour: Hour,
  seed: u64,
) with scenarios {
  with_columns_planned(() => {
    var rng = random.new(seed), plain = full_sheet(kind), short = full_sheet(kind)
    for at, column in full_sheet(kind) {
      // A spreadsheet may put midnight after a date. Other text that looks like a time is kept.
      (before, number, after): (Text, Int, Text) = match column.heading {
        "time" => ("", hour, pick(edit rng, ":00 :05:09 :59:59.5"))
        "date" | "tested" | "planned" => ("{column.cell}{[" ", "T"][rng.below(2)]}", 0, ":00:00")
        "location" | "description" => ("8:00 to ", 10, ":00")
        else => continue
      }

      if column.heading != "time" and rng.below(2) == 0 { continue }
      plain[at].cell = "{before}{number.zero_pad(2)}{after}"
      short[at].cell = " {before}{number}{after}"
    }

    var plain_lines = lines_of(plain), short_lines = lines_of(short)
    is_good = rng.below(3) > 0
    if not is_good {
      plain_lines.push(plain.map(_ => ";").join(","))
      short_lines.push(plain.map(_ => ";").join(","))
    }

    for _ in 0..rng.below(4) {
      at = rng.between(1, plain_lines.size)
      plain_lines.insert(at, "")
      short_lines.insert(
        at,
        plain.map(_ => ["", "", " \t", `""`, "\u{a0}"][rng.below(5)]).join(","),
      )
    }

    (answer, saved) = try_sheet(kind, short_lines)
    expect (answer, saved) == try_sheet(kind, plain_lines)
    expect answer.stdout == if is_good { "Loaded 1 row.\n" } else { "" }
    expect not saved.contains("08:00 to")
  })
}
