// A scene runs the real main on a simulated machine. These are about the command line itself, and
// scenes/ has a file for each other subject.
import server/scenarios { checkpoint, move_clock, run_command, start_command, write_file }
import ./scenes/helpers { mix_columns }
import ./scenes/sites { with_mix }

pub const january_9: time.Date = time.Date.of(2027, 1, 9) else panic("that's a date")
pub const june_1: time.Date = time.Date.of(2027, 6, 1) else panic("that's a date")

// Sets the machine's clock, so a command needs `--today` only to act on another day.
pub fn with_empty_folder(today: time.Date = june_1, scene: fn()) {
  scenarios.run(main, autostart: false, () => {
    move_clock(today.start_of_day() - Moment.from_ms(checkpoint().at) + 12h)
    scene()
  })
}

test "the help names each kind of sheet and verdict" with scenarios {
  with_empty_folder(() => {
    expect run_command("load --help").stdout.contains("mixes, pours, results, work or supports")
    expect run_command("decide --help").stdout.contains("accepted or repaired")
  })
}

test "--project keeps another site apart" with scenarios {
  with_mix(() => {
    write_file("other.csv", "{mix_columns}\nC40,36,40,3,1.3")
    expect run_command("--project other.json load mixes other.csv").exit_code == 0
    expect run_command("mixes --project other.json").stdout.contains("C40")
    expect not run_command("mixes").stdout.contains("C40")
  })
}

test "a reader that goes away ends the tool with 141" with scenarios {
  with_mix(() => {
    process = start_command("mixes")
    process.close_output()
    expect process.wait_for_exit(1m) == 141
  })
}
