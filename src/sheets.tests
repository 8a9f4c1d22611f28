import unicode
import ./site { site_with, today }

// Letters whose case or accents can be written in several ways, and an accent on its own.
const letters: [Str] = [
  "a",
  "Z",
  "-",
  "\u{e4}",
  "\u{df}",
  "\u{1e9e}",
  "\u{130}",
  "\u{390}",
  "\u{3c2}",
  "\u{1ec7}",
  "\u{212b}",
  "\u{d55c}",
  "\u{323}",
]

// Each place in a sheet that brings in a new name.
type Place = mix | pour | work | early_sample | final_sample | extra_sample

// `tag` keeps the row's other names apart from those of other rows.
fn is_loaded(edit site: Project, place: Place, name: Str, tag: Str) -> Bool {
  pours = "pour,mix,date,samples_7,samples_28"
  (kind, sheet): (Kind, Text) = match place {
    :mix => (:mixes, "mix,min_result,min_average,average_of,starting_gain\n{name},1,1,1,1")
    :pour => (:pours, "{pours}\n{name},C30,2027-01-01,,{tag}C")
    :work => (:work, "work,planned\n{name},2027-01-01")
    :early_sample => (:pours, "{pours}\n{tag},C30,2027-01-01,{name},{tag}C")
    :final_sample => (:pours, "{pours}\n{tag},C30,2027-01-01,,{name}")
    :extra_sample => (:pours, "{pours},samples_extra\n{tag},C30,2027-01-01,,{tag}C,{name}")
  }

  _ = load(edit site, kind, sheet, today, may_amend: false) catch BadSheet(_) { return false }
  true
}

test "no sheet brings in a second name that looks like the first" (
  picks: List<u8>,
  first: Place,
  second: Place,
) {
  text = "x" + picks.map(pick => letters[pick % letters.size]).join("")
  var spellings: List<Text> = [unicode.nfd(text), unicode.nfc(text), unicode.lower(text)]
  for mark in ["\u{ad}", "\u{200b}", "\u{200d}", "\u{2060}", "\u{fe0f}", "\u{feff}"] {
    spellings.push(text.char_list().map(c => "{c}{mark}").join(""))
  }

  var site = site_with(0)
  expect is_loaded(edit site, first, text, "P1")
  for spelling in spellings {
    var tried = copy site
    expect Name.read(spelling) == Name.read(text)
      or not is_loaded(edit tried, second, spelling, "P2")
  }

  // An accent that shows makes another name.
  expect is_loaded(edit site, second, "{text}\u{30c}", "P2")
}

test "two names that look the same can't come in on one sheet" {
  var site = site_with(0)
  sheet = "work,planned\nDECK,2027-01-01\nDECK\u{ad},2027-01-02"
  expect load(edit site, :work, sheet, today, may_amend: false) fails BadSheet { .. }
}

test "names that look the same can still be used if both are on record" {
  var site = site_with(0)
  names: List<Name> = ["DECK", "DECK\u{ad}"]
  for name in names {
    site.set_work(name, Work { planned: today, description: "", is_done: true })
  }

  for name in names { expect is_loaded(edit site, :work, name.text(), "") }
}
