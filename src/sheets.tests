import unicode
import ./site { day, plan, site_with, today }

// Letters whose case or accents can be written in several ways, and an accent on its own.
const letters: [Str] = [
  "a",
  "Z",
  "-",
  "\u{e4}",
  "\u{df}",
  "\u{1e9e}",
  "\u{130}",
  "\u{390}",
  "\u{3c2}",
  "\u{1ec7}",
  "\u{212b}",
  "\u{d55c}",
  "\u{323}",
]

// Each place in a sheet that brings in a new name.
type Place = mix | pour | work | early_sample | final_sample | extra_sample

// `tag` keeps the row's other names apart from those of other rows.
fn is_loaded(edit site: Project, place: Place, name: Str, tag: Str) -> Bool {
  pours = "pour,mix,date,samples_7,samples_28"
  (kind, sheet): (Kind, Text) = match place {
    :mix => (:mixes, "mix,min_result,min_average,average_of,starting_gain\n{name},1,1,1,1")
    :pour => (:pours, "{pours}\n{name},C30,2027-01-01,,{tag}C")
    :work => (:work, "work,planned\n{name},2027-01-01")
    :early_sample => (:pours, "{pours}\n{tag},C30,2027-01-01,{name},{tag}C")
    :final_sample => (:pours, "{pours}\n{tag},C30,2027-01-01,,{name}")
    :extra_sample => (:pours, "{pours},samples_extra\n{tag},C30,2027-01-01,,{tag}C,{name}")
  }

  _ = load(edit site, kind, sheet, today, may_amend: false) catch BadSheet(_) { return false }
  true
}

test "no sheet brings in a second name that looks like the first" (
  picks: List<u8>,
  first: Place,
  second: Place,
) {
  text = "x" + picks.map(pick => letters[pick % letters.size]).join("")
  var spellings: List<Text> = [unicode.nfd(text), unicode.nfc(text), unicode.lower(text)]
  for mark in ["\u{ad}", "\u{200b}", "\u{200d}", "\u{2060}", "\u{fe0f}", "\u{feff}"] {
    spellings.push(text.char_list().map(c => "{c}{mark}").join(""))
  }

  var site = site_with(0)
  expect is_loaded(edit site, first, text, "P1")
  for spelling in spellings {
    var tried = copy site
    expect Name.read(spelling) == Name.read(text)
      or not is_loaded(edit tried, second, spelling, "P2")
  }

  // An accent that shows makes another name.
  expect is_loaded(edit site, second, "{text}\u{30c}", "P2")
}

test "two names that look the same can't come in on one sheet" {
  var site = site_with(0)
  sheet = "work,planned\nDECK,2027-01-01\nDECK\u{ad},2027-01-02"
  expect load(edit site, :work, sheet, today, may_amend: false) fails BadSheet { .. }
}

test "names that look the same can still be used if both are on record" {
  var site = site_with(0)
  names: List<Name> = ["DECK", "DECK\u{ad}"]
  for name in names { plan(edit site, name, 365, is_done: true) }
  for name in names { expect is_loaded(edit site, :work, name.text(), "") }
}

// How a sheet gives one of a row's optional cells.
type Cell = no_column | empty | spaces | no_break_space | filled

data WorkSheet { is_wall: Bool, planned: u8, description: Cell, done: Cell, is_done: Bool }

fn WorkSheet.text(self, name: Name, description: Str) -> Text {
  var headings = "work,planned", row = "{name},{day(@planned)}"
  optional: List<(Str, Cell, Str)> = [
    ("description", @description, description),
    ("done", @done, if @is_done { "Yes" } else { "No" }),
  ]

  for (heading, cell, value) in optional {
    row += match cell {
      :no_column => continue
      :empty => ","
      :spaces => ",\" \t\""
      :no_break_space => ",\u{a0}"
      :filled => ",{value}"
    }

    headings += ",{heading}"
  }

  "{headings}\n{row}"
}

test "each fact about some work is the last that any sheet gave" (sheets: List<WorkSheet>) {
  var site = site_with(0), expected = Map<Name, Work>()
  for at, sheet in sheets {
    name: Name = if sheet.is_wall { "WALL" } else { "ROOF" }
    _ = load(edit site, :work, sheet.text(name, "Take {at}"), today, may_amend: false)

    edit work =
      expected.get_or_insert(name, Work { planned: today, description: "", is_done: false })
    work.planned = day(sheet.planned)
    if sheet.description is :filled { work.description = "Take {at}" }
    if sheet.done is :filled { work.is_done = sheet.is_done }
    expect site.work == expected
  }
}
