// Cancelling work.
import server/scenarios {
  CommandResult, check_all_or_nothing, check_concurrent, run_command, write_file,
}
import ../main { january_9, with_empty_folder }
import ./helpers {
  listed_on, load_sheet, permit_by_engineer, permit_by_inspector, pour_columns, refusal,
  saved_project, support_columns,
}

// This was saved before work could be cancelled. PLINTH rests on SLAB-1 and carries TANK and PUMP,
// which rest on SLAB-1 and RAFT too. PLINTH has an inspector's permit, and TANK an engineer's.
const plant_room: Str = embed "../fixtures/before_cancelling.json"

fn with_plant_room(scene: fn()) {
  with_empty_folder(january_9, () => {
    write_file("concrete.json", plant_room)
    scene()
  })
}

fn cancel_work(work: Str) -> CommandResult {
  run_command("cancel {work} --by Inspector --reason 'Plant layout changed'")
}

const plinth_cancelled: Str = """
  Cancelled PLINTH.
  PUMP no longer rests directly on PLINTH.
  TANK no longer rests directly on PLINTH.

  """

const was_cancelled: Str = "PLINTH was cancelled by Inspector on 2027-01-09: Plant layout changed"

test "cancelled work loses its links and needs, and nothing waits for it" with scenarios {
  with_plant_room(() => {
    expect cancel_work("PLINTH") == CommandResult { stdout: plinth_cancelled }
    expect run_command("ready").stdout == """
      STRIKE-1 (Strike level 1, planned for 2027-01-11): READY
      TANK (Water tank, planned for 2027-01-14): PERMITTED
        SLAB-1 has shown 22.00, and needs 25.00
      PUMP (Pump set, planned for 2027-01-15): READY

      """
    expect run_command("show PLINTH").stdout == """
      PLINTH (Plant plinth, cancelled)
        Permitted by Inspector on 2027-01-08
        Cancelled by Inspector on 2027-01-09: Plant layout changed

      """
    expect run_command("show TANK").stdout == """
      TANK (Water tank, planned for 2027-01-14)
        Rests directly on: SLAB-1
        Needs SLAB-1 to show 25.00
        Permitted by engineer Engineer on 2027-01-08: Left empty
          This covers: PLINTH isn't done
          This covers: SLAB-1 has shown 22.00, and needs 25.00

      """
    expect cancel_work("pump") == CommandResult { stdout: "Cancelled PUMP.\n" }
  })
}

test "only upcoming work can be cancelled, and it can't be permitted afterwards" with scenarios {
  with_plant_room(() => {
    expect cancel_work("PLINTH").exit_code == 0
    expect load_sheet("work", ["work,planned,done", "PUMP,2027-01-08,yes"]).exit_code == 0
    expect load_sheet("pours", [pour_columns, "TANK,C30,2027-01-09,,3A"]).exit_code == 0
    before = saved_project()
    for (work, problem) in [
      ("SLAB-1", "SLAB-1 isn't upcoming work"),
      ("TANK", "TANK isn't upcoming work"),
      ("PUMP", "PUMP isn't upcoming work"),
      ("SHED", "there's no pour or work SHED"),
      ("PLINTH", was_cancelled),
    ] {
      expect cancel_work(work) == refusal([problem, "nothing was recorded"])
    }

    expect permit_by_inspector("PLINTH") == refusal([was_cancelled, "nothing was recorded"])
    expect permit_by_engineer("PLINTH") == refusal([was_cancelled, "nothing was recorded"])
    expect saved_project() == before
  })
}

test "cancelling takes a name and a reason" with scenarios {
  with_plant_room(() => {
    for options in ["", "--by Bo", "--reason cut", "--by ' ' --reason cut", "--by Bo --reason ''"] {
      expect run_command("cancel PLINTH {options}").exit_code == 2
    }

    expect saved_project() == plant_room
  })
}

test "no sheet can name cancelled work" with scenarios {
  with_plant_room(() => {
    expect cancel_work("PLINTH").exit_code == 0
    before = saved_project()
    work = "work,planned,description,done\nPUMP,2027-01-15,Pump set,"
    pours = "{pour_columns}\nP3,C30,2027-01-09,,3A"
    supports = "{support_columns}\nRAFT,TANK,"
    sheets: List<(Str, Str, Str)> = [
      ("work", work, "PLINTH,2027-01-12,Plant plinth,"),
      ("work", work, "plinth,2027-01-08,,yes"),
      ("pours", pours, "PLINTH,C30,2027-01-09,,4A"),
      ("pours --amend", pours, "PLINTH,C30,2027-01-09,,4A"),
      ("supports", supports, "PLINTH,PUMP,"),
      ("supports", supports, "SLAB-1,PLINTH,15"),
      ("supports", supports, "SHED,PLINTH,"),
    ]

    for (kind, start, row) in sheets {
      expect load_sheet(kind, [start, row])
        == refusal(["line 3: {was_cancelled}", "nothing was loaded"])
    }

    expect load_sheet("work", [work, "PLINTH\u{ad},2027-01-12,,"]).stderr
      .contains("looks like PLINTH")
    expect saved_project() == before
  })
}

test "cancelling records the withdrawals that time has caused, as any command does" with scenarios {
  with_plant_room(() => {
    expect run_command("cancel PLINTH --by Bo --reason cut --today 2027-01-30").stdout
      == "{plinth_cancelled}Permit withdrawn: PLINTH.\nPermit withdrawn: TANK.\n"
    expect run_command("show PLINTH").stdout == """
      PLINTH (Plant plinth, cancelled)
        Permitted by Inspector on 2027-01-08
        Permit withdrawn on 2027-01-30: SLAB-1 is overdue for its 28-day results
        Cancelled by Bo on 2027-01-30: cut

      """
  })
}

test "a later failure doesn't hold cancelled work, or withdraw its permit" with scenarios {
  with_plant_room(() => {
    expect cancel_work("PLINTH").exit_code == 0
    expect run_command("decide rejected SLAB-1 --engineer Ada --reason cracks").stdout
      == "Recorded SLAB-1 as rejected.\nPermit withdrawn: TANK.\n"
    expect not run_command("report").stdout.contains("PLINTH")
  })
}

test "cancelling is no way around a flag" with scenarios {
  with_plant_room(() => {
    expect run_command("decide rejected SLAB-1 --engineer Ada --reason cracks").exit_code == 0

    // PUMP would still be held by RAFT, but a decision on RAFT alone would then free it.
    if each(false, true) {
      expect run_command("decide rejected RAFT --engineer Ada --reason cracks").exit_code == 0
    }

    before = saved_project()
    expect cancel_work("PLINTH") == refusal([
      "SLAB-1 is flagged, and holds PUMP only through PLINTH, so PLINTH stays until an engineer decides",
      "nothing was recorded",
    ])
    expect saved_project() == before

    expect run_command("decide repaired SLAB-1 --engineer Ada --reason grout").exit_code == 0
    expect cancel_work("PLINTH") == CommandResult { stdout: plinth_cancelled }
  })
}

test "held work can be cancelled if that frees nothing else" with scenarios {
  with_plant_room(() => {
    expect run_command("decide rejected SLAB-1 --engineer Ada --reason cracks").exit_code == 0
    expect cancel_work("PUMP") == CommandResult { stdout: "Cancelled PUMP.\n" }
    expect cancel_work("PLINTH").stdout
      == "Cancelled PLINTH.\nTANK no longer rests directly on PLINTH.\n"
    expect listed_on("2027-01-09")["TANK"].state == "HELD"
  })
}

test "whatever fails, work is cancelled and loses its links together" with scenarios {
  with_plant_room(() => { check_all_or_nothing("cancel PLINTH --by Bo --reason cut") })
}

test "a cancellation and another command on the same work act as if they took turns"
    with scenarios {
  with_plant_room(() => {
    write_file("link.csv", "{support_columns}\nSTRIKE-1,TANK,")
    write_file("pour.csv", "{pour_columns}\nSTRIKE-1,C30,2027-01-09,,3A")
    other = each(
      "load supports link.csv",
      "load pours pour.csv",
      "permit STRIKE-1 --by Cy",
      "cancel STRIKE-1 --by Cy --reason moved",
      "decide rejected SLAB-1 --engineer Ada --reason cracks",
    )

    check_concurrent("cancel STRIKE-1 --by Bo --reason cut", "{other}")
  })
}
