// The sites that the scenes of several subjects start from.
import time
import server/scenarios { CommandResult, write_file }
import ../main { january_9, june_1, with_empty_folder }
import ./helpers {
  extra_columns, load_sheet, load_supports, mix_columns, pour_columns, result_columns,
  support_columns,
}

pub fn with_mix(today: time.Date = june_1, scene: fn()) {
  with_empty_folder(today, () => {
    expect load_sheet("mixes", [mix_columns, "C30,26.5,30,3,1.4"])
      == CommandResult { stdout: "Loaded 1 row.\n" }
    scene()
  })
}

// P1, P2 and P3 were poured on March 1, 2 and 3, and have one sample for each test.
pub fn with_pours(scene: fn()) {
  with_mix(() => {
    expect load_sheet("pours", [
      pour_columns,
      "P1,C30,2027-03-01,1A,1C",
      "P2,C30,2027-03-02,2A,2C",
      "P3,C30,2027-03-03,3A,3C",
    ]).exit_code == 0
    scene()
  })
}

// P1, P2 and P3 were poured on March 1, 2 and 3, and each has the 28-day samples A, B and C.
pub fn with_three_samples_each(scene: fn()) {
  with_mix(() => {
    expect load_sheet("pours", [
      pour_columns,
      "P1,C30,2027-03-01,,1A 1B 1C",
      "P2,C30,2027-03-02,,2A 2B 2C",
      "P3,C30,2027-03-03,3E,3A 3B 3C",
    ]).exit_code == 0
    scene()
  })
}

// Loads those samples' results, in order from 1A.
pub fn load_strengths(strengths: Str) -> Text {
  var rows: List<Text> = [result_columns]
  for at, strength in strengths.words().list() {
    rows.push("{1 + at / 3}{["A", "B", "C"][at % 3]},2027-03-30,{strength}")
  }

  load_sheet("results", rows.map(row => row[..])).stdout
}

// P1 was poured on March 1, has the 28-day samples 1A and 1B, and carries W1.
pub fn with_columns_planned(scene: fn()) {
  with_mix(() => {
    expect load_sheet("pours", [pour_columns, "P1,C30,2027-03-01,1E,1A 1B"]).exit_code == 0
    expect load_sheet("work", ["work,planned", "W1,2027-06-02"]).exit_code == 0
    expect load_sheet("supports", ["support,carries", "P1,W1"]).exit_code == 0
    scene()
  })
}

// P1 has failed and P4 looks weak. P1 carries P2 and so the deck, and the roof rests on both.
pub fn with_trouble(scene: fn()) {
  with_mix(() => {
    expect load_sheet("pours", [
      "pour,mix,date,time,location,samples_7,samples_28",
      "P1,C30,2027-03-01,08:30,Footing,,1C",
      "P2,C30,2027-03-02,,Column,,2C",
      "P3,C30,2027-03-03,,,,3C",
      "P4,C30,2027-03-20,,Core\u{1b}wall,4A,4C",
    ]).exit_code == 0
    expect load_sheet("work", [
      "work,planned,description,done",
      "ROOF,2027-05-01,Roof steel,",
      "DECK,2027-03-25,Level 1 slab,no",
      "FILL,2027-03-10,Backfill,yes",
      "LIFT,2027-04-10,,",
      "PATH,2027-04-10,,",
    ]).exit_code == 0
    supports: List<Str> = [
      "P1,P2", "P1,FILL", "P2,DECK", "DECK,ROOF", "P4,LIFT", "LIFT,ROOF", "P3,PATH",
    ]
    expect load_sheet("supports", ["support,carries"] + supports).exit_code == 0
    results: List<Str> = [
      "1C,2027-03-29,25", "2C,2027-03-30,40", "3C,2027-03-31,40", "4A,2027-03-27,15",
    ]
    expect load_sheet("results", [result_columns] + results).exit_code == 0
    scene()
  })
}

// COL has failed, and holds SLAB, WALL, BEAM and ROOF, but not FENCE.
pub fn with_failed_column(scene: fn()) {
  with_mix(january_9, () => {
    expect load_sheet("pours", [pour_columns, "COL,C30,2026-12-01,,1A"]).exit_code == 0
    work = "SLAB WALL BEAM ROOF FENCE".words().map(name => "{name},2027-01-09")
    expect load_sheet("work", ["work,planned", work.join("\n")]).exit_code == 0
    expect load_supports(["COL,SLAB,", "COL,WALL,", "WALL,BEAM,", "BEAM,ROOF,"]).exit_code == 0
    expect load_sheet("results", [result_columns, "1A,2026-12-29,20"]).exit_code == 0
    scene()
  })
}

// W needs 20 from P, which has the extra samples X, Y and Z.
pub fn with_need_of_20(results: [Str], scene: fn()) {
  with_mix(january_9, () => {
    expect load_sheet("pours", [extra_columns, "P,C30,2026-12-24,E,A,X Y Z"]).exit_code == 0
    expect load_sheet("work", ["work,planned", "W,2027-01-10"]).exit_code == 0
    expect load_supports(["P,W,20"]).exit_code == 0
    expect load_sheet("results", [result_columns] + results).exit_code == 0
    scene()
  })
}

pub const w_is_ready: Str = "W (planned for 2027-01-10): READY\n"

pub fn w_waits(shown: Str) -> Text {
  "W (planned for 2027-01-10): WAIT\n  P has shown {shown}, and needs 20.00\n"
}

// This was saved before there were extra samples, needs or permits.
const earlier_project: Str = embed "../fixtures/before_permits.json"

// On January 9, RAFT is accepted, COL-G has failed and PAD is overdue. CORE-1 and SLAB-1 have had
// their 7-day tests, and CORE-1 looks weak.
pub fn with_rising_building(scene: fn()) {
  with_empty_folder(january_9, () => {
    write_file("concrete.json", earlier_project)
    expect load_sheet("pours --amend", [
      "pour,mix,date,location,samples_7,samples_28,samples_extra",
      "SLAB-1,C30,2026-12-30,Level 1 slab,5E,5A,5X 5Y 5Z",
    ]) == CommandResult { stdout: "Loaded 1 row.\n" }
    expect load_sheet("supports", [
      support_columns,
      "SLAB-1,STRIKE-1,20",
      "SLAB-1,COL-1,",
      "CORE-1,CORE-2,25",
      "PAD,CRANE,25",
      "COL-G,BEAM-1,30",
      "COL-1,SLAB-2,15",
    ]) == CommandResult { stdout: "Loaded 6 rows.\n" }
    scene()
  })
}
