// All that has been recorded about a site. Only this module can change it.
import json { Json }
import time
import ./name { Name }
import ./records { Age, Event, Failure, LabResult, Mix, Pour }
import ./strength { Strength, mean }

pub type Project {
  pub readonly mixes: Map<Name, Mix> = Map(),
  pub readonly pours: Map<Name, Pour> = Map(),
  pub readonly sampled_from: Map<Name, Name> = Map(),  // each sample's pour
  pub readonly results: Map<Name, LabResult> = Map(),
  pub readonly history: Map<Name, List<Event>> = Map(),  // each pour's events, oldest first
}
  // **One result.** Once a sample has a result, nothing changes or removes it.
  claim every method {
    every sample, recorded in old @results { @results.get(sample) == recorded }
  }

pub Project is Json { is_saved = true }

// Why a change wasn't made, in words for the user.
pub data Refusal { reason: Text }

pub fn Project.new() -> Project { Project {} }

pub fn Project.add_mix(edit self, name: Name, mix: Mix) {
  if @mixes.get(name) is some(known) and known != mix {
    fail Refusal { reason: "mix {name} is already recorded with other limits" }
  }

  @mixes[name] = mix
}

pub fn Project.add_pour(edit self, name: Name, pour: Pour, today: time.Date) {
  if @pours.get(name) is some(known) {
    if known == pour { return }
    fail Refusal { reason: "pour {name} is already recorded with other details" }
  }

  if not @mixes.has(pour.mix) { fail Refusal { reason: "there's no mix {pour.mix}" } }
  if pour.date > today { fail Refusal { reason: "pour {name} is dated after today" } }
  @check_samples(name, pour)

  for sample in pour.all_samples() { @sampled_from[sample] = name }
  @pours[name] = pour
}

fn Project.check_samples(self, name: Name, pour: Pour) {
  if pour.final_samples.is_empty() { fail Refusal { reason: "pour {name} has no 28-day sample" } }
  var seen = Set<Name>()
  for sample in pour.all_samples() {
    if not seen.add(sample) { fail Refusal { reason: "sample {sample} is listed twice" } }
    if @sampled_from.get(sample) is some(other) and other != name {
      fail Refusal { reason: "sample {sample} was taken from pour {other}" }
    }
  }
}

// A result that's already recorded may be given again, since labs resend their sheets.
pub fn Project.add_result(edit self, sample: Name, lab: LabResult, today: time.Date) {
  claim if succeeds { @results.get(sample) == lab }

  pour = @pours[@pour_of(sample)]
  if @results.get(sample) is some(known) {
    if known == lab { return }
    fail Refusal {
      reason: "sample {sample} already has a result, {known.strength} on {known.tested}",
    }
  }

  if lab.tested > today {
    fail Refusal { reason: "the test of {sample} is dated after today" }
  }

  if lab.tested <= pour.date {
    fail Refusal { reason: "the test of {sample} has to be after its pour, on {pour.date}" }
  }

  @results[sample] = lab
}

fn Project.pour_of(self, sample: Name) -> Name {
  @sampled_from.get(sample) else fail Refusal { reason: "there's no sample {sample}" }
}

pub fn Project.is_awaited(self, sample: Name) -> Bool { not @results.has(sample) }

pub fn Project.awaits_final(self, pour: Pour) -> Bool {
  pour.final_samples.any(sample => @is_awaited(sample))
}

// The mean of the results that count, of those that have arrived.
pub fn Project.strength(self, pour: Pour, age: Age) -> Strength? {
  mean(pour.samples(age).filter_map(sample => @counted_result(pour, age, sample)))
}

fn Project.counted_result(self, pour: Pour, age: Age, sample: Name) -> Strength? {
  lab = try @results.get(sample)
  if pour.is_on_time(age, lab) { lab.strength } else { none }
}

pub fn Project.events(self, pour: Name) -> [Event] { @history.get(pour) else [] }

pub fn Project.is_flagged(self, pour: Name) -> Bool { not @events(pour).is_empty() }

// Does nothing if the pour already has this failure.
pub fn Project.add_failure(edit self, pour: Name, failure: Failure) {
  @history.get_or_insert(pour, []).push_unique(:failed(failure))
}
