// The facts that inspectors, labs and engineers record.
import time
import unicode
import ./name { Name }
import ./strength { Gain, Reading, Strength }

pub type PourCount = Int where it >= 1
pub type StartingGain = Gain where 1 <= it <= 10

// The project's limits for one mix.
pub data Mix {
  min_result: Reading,          // for each 28-day result
  min_average: Reading,         // for each running average
  average_of: PourCount,        // how many consecutive pours a running average covers
  starting_gain: StartingGain,  // the gain to expect until the mix has results to learn from
}

// When a sample is crushed, and by how many days the lab may miss that.
pub table Age | days: Int | tolerance: Int {
  early       | 7         | 1
  final       | 28        | 2
}

// The calendar ends with the year 9999, and has to have room for the tests.
pub type PourDate = time.Date where it.year < 9999

pub data Pour {
  mix: Name,
  date: PourDate,
  time: time.TimeOfDay?,
  location: Text,
  early_samples: List<Name>,
  final_samples: List<Name>,
  extra_samples: List<Name> = [],  // crushed on any day, only to show strength
}

pub fn Pour.samples(self, age: Age) -> [Name] {
  match age {
    :early => @early_samples
    :final => @final_samples
  }
}

pub fn Pour.all_samples(self) -> List<Name> { @early_samples + @final_samples + @extra_samples }

pub fn Pour.test_date(self, age: Age) -> time.Date {
  @date.plus_days(age.days) else panic("a PourDate leaves room for its tests")
}

// Something that's planned, such as striking formwork or a later pour.
pub data Work { planned: time.Date, description: Text, is_done: Bool }

pub fn Work.describe(self, is_cancelled: Bool) -> Text {
  state: Text = if is_cancelled {
    "cancelled"
  } else if @is_done {
    "done"
  } else {
    "planned for {@planned}"
  }

  if @description.is_empty() { state } else { "{@description}, {state}" }
}

// `above` rests directly on `support`.
pub data Link { support: Name, above: Name }

pub data LabResult { tested: time.Date, strength: Reading }

pub fn Pour.is_on_time(self, age: Age, lab: LabResult) -> Bool {
  (time.days_between(@date, lab.tested) - age.days).abs() <= age.tolerance
}

pub fn Pour.is_late(self, age: Age, lab: LabResult) -> Bool {
  time.days_between(@date, lab.tested) - age.days > age.tolerance
}

// The average strength of the consecutive pours from `first` to `last`.
pub data Average { first: Name, last: Name, strength: Strength }

pub fn Average.span(self) -> Text {
  if @first == @last { "of {@first} alone" } else { "from {@first} to {@last}" }
}

pub type Failure =
  | low_result(sample: Name, strength: Strength)
  | low_average(Average)
  | no_usable_result
  | voided_result(sample: Name, strength: Strength)

pub type Filled = Text where not unicode.trim(it).is_empty(), "can't be blank"

// Who answers for something, and why they did it.
pub data Signature { by: Filled, reason: Filled, date: time.Date }

pub type Verdict = accepted | repaired | rejected

pub type Event = failed(Failure) | decided(Verdict, Signature)

// Whether a pour is flagged when this is the last thing that happened to it.
pub fn Event.leaves_flag(self) -> Bool {
  match self {
    :failed(_) | :decided(:rejected, _) => true
    :decided(:accepted | :repaired, _) => false
  }
}

// Why some work shouldn't go ahead. Each names something below it.
pub type Reason =
  | failed(Name)
  | not_done(Name)
  | under_need(support: Name, shown: Strength?, need: Reading)
  | not_accepted(Name)
  | likely_short(Name)
  | overdue(Name)

pub fn Reason.subject(self) -> read Name {
  match self {
    :failed(name) | :not_done(name) | :under_need(name, _, _) => name
    :not_accepted(name) | :likely_short(name) | :overdue(name) => name
  }
}

pub fn Reason.describe(self) -> Text {
  match self {
    :failed(name) => "{name} has failed"
    :not_done(name) => "{name} isn't done"
    :under_need(name, shown, need) =>
      "{name} has shown {shown?.text() else "nothing"}, and needs {need}"
    :not_accepted(name) => "{name} isn't accepted"
    :likely_short(name) => "{name} is likely to fall short"
    :overdue(name) => "{name} is overdue for its 28-day results"
  }
}

// Only an engineer, who says on what grounds, may permit work that has reasons to wait.
pub type Signer = inspector(name: Filled) | engineer(name: Filled, grounds: Filled)

pub data Permit { signer: Signer, date: time.Date, covers: Set<Reason> }

// The cause is the first of the work's reasons that its permit didn't cover.
pub data Withdrawal { date: time.Date, cause: Reason }

pub type PermitEvent = permitted(Permit) | withdrawn(Withdrawal)

pub fn Permit.describe(self) -> Text {
  match @signer {
    :inspector(name) => "by {name} on {@date}"
    :engineer(name, grounds) => "by engineer {name} on {@date}: {grounds}"
  }
}

pub fn Withdrawal.describe(self) -> Text { "on {@date}: {@cause.describe()}" }

pub fn Permit.covered_lines(self) -> List<Text> {
  @covers.map(reason => "  This covers: {reason.describe()}")
}

pub fn Failure.describe(self, mix: Mix) -> Text {
  match self {
    :low_result(sample, strength) => "sample {sample} gave {strength}, under {mix.min_result}"
    :low_average(average) =>
      "the average {average.span()} is {average.strength}, under {mix.min_average}"
    :no_usable_result => "no 28-day sample gave a result that counts"
    :voided_result(sample, strength) => "sample {sample} gave {strength}, and was voided"
  }
}

pub fn Pour.describe(self) -> Text {
  at = if @time is some(time) { " {time.hour.zero_pad(2)}:{time.minute.zero_pad(2)}" } else { "" }
  facts = "{@mix}, poured {@date}{at}"
  if @location.is_empty() { facts } else { "{@location}, {facts}" }
}

pub fn Event.describe(self, mix: Mix) -> Text {
  match self {
    :failed(failure) => failure.describe(mix)
    :decided(verdict, signature) => "{verdict.name} {signature.describe()}"
  }
}

pub fn Signature.describe(self) -> Text { "by {@by} on {@date}: {@reason}" }
