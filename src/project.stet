// All that has been recorded about a site. Only this module can change it.
import json { Json }
import time
import ./name { Name }
import ./records {
  Age, Event, Failure, LabResult, Link, Mix, Permit, PermitEvent, Pour, Signature, Verdict,
  Withdrawal, Work,
}
import ./rules
import ./strength { Mean, Reading, Strength }
import ./structure

pub type Project {
  pub readonly mixes: Map<Name, Mix> = Map(),
  pub readonly pours: Map<Name, Pour> = Map(),
  pub readonly sampled_from: Map<Name, Name> = Map(),  // each sample's pour
  pub readonly results: Map<Name, LabResult> = Map(),
  pub readonly voided: Map<Name, Signature> = Map(),  // samples that were lost or can't be trusted
  pub readonly history: Map<Name, List<Event>> = Map(),  // each pour's events, oldest first
  pub readonly work: Map<Name, Work> = Map(),
  pub readonly carries: Map<Name, List<Name>> = Map(),  // what rests directly on each name
  pub readonly needs: Map<Link, Reading> = Map(),       // what each link's support has to show
  // for each piece of work, oldest first
  pub readonly permits: Map<Name, List<PermitEvent>> = Map(),
  pub readonly cancelled: Map<Name, Signature> = Map(),  // work that was dropped from the plan
}
  // **One result.** Once a sample has a result, nothing changes or removes it.
  claim every method { rules.keeps_results(old self, self) }

  // **Flags stay.** Nothing but an engineer's decision takes the flag off a pour.
  claim every method except [decide] {
    every pour: Name {
      if (old self).is_flagged(pour) { @is_flagged(pour) }
    }
  }

  // **Releases stay.** Only a failure or a decision adds to a history.
  claim every method except [add_failure, decide] { identical(@history, old @history) }

  // No failure or decision is ever taken out of a pour's history, or moved within it.
  claim every method { rules.keeps_history(old self, self) }

  // No amendment gets a pour out of its results, and voiding can't be undone.
  claim every method { rules.keeps_judged(old self, self) }
  claim every method { rules.keeps_voided(old self, self) }

  // **A withdrawn permit never comes back.** It takes a new one, and the old stays on record.
  claim every method except [add_permit] { rules.revives_no_permit(old self, self) }
  claim every method { rules.keeps_permits(old self, self) }

  // **Cancelled work never comes back,** as upcoming work, as a pour or in a link.
  claim every method { rules.keeps_cancelled(old self, self) }
  claim every method {
    every work, _ in old @cancelled { not @is_upcoming(work) }
  }

  // Nothing but `set_work` changes what's planned or done.
  claim every method except [set_work] { identical(@work, old @work) }

  // Nothing but `remove_support` and `cancel` takes a link away.
  claim every method except [remove_support, cancel] {
    every support, carried in old @carries {
      every above in carried { @carried_by(support).has(above) }
    }
  }

pub Project is Json { is_saved = true }

// Why a change wasn't made, in words for the user.
pub data Refusal { reason: Text }

pub fn Project.new() -> Project { Project {} }

// Limits may be amended only until the first 28-day result has been judged by them.
pub fn Project.add_mix(edit self, name: Name, mix: Mix, may_amend: Bool = false) {
  if @mixes.get(name) is some(known) and known != mix {
    if not may_amend {
      fail Refusal { reason: "mix {name} is already recorded with other limits" }
    }

    if @pours.any((_, pour) => pour.mix == name and @has_final_result(pour)) {
      fail Refusal { reason: "mix {name} has 28-day results, so it can't be amended" }
    }
  }

  @mixes[name] = mix
}

fn Project.has_final_result(self, pour: Pour) -> Bool {
  pour.final_samples.any(sample => @results.has(sample))
}

pub fn Project.add_pour(
  edit self,
  name: Name,
  take pour: Pour,
  today: time.Date,
  may_amend: Bool = false,
) {
  @check_not_cancelled(name)
  var earlier_samples = List<Name>()
  if @pours.get(name) is some(known) {
    if known == pour { return }
    if not may_amend {
      fail Refusal { reason: "pour {name} is already recorded with other details" }
    }

    @check_amendment(name, known, pour)
    earlier_samples = known.all_samples()
  }

  if not @mixes.has(pour.mix) { fail Refusal { reason: "there's no mix {pour.mix}" } }
  if pour.date > today { fail Refusal { reason: "pour {name} is dated after today" } }
  @check_samples(name, pour)

  for sample in earlier_samples { _ = @sampled_from.swap_remove(sample) }
  for sample in pour.all_samples() { @sampled_from[sample] = name }
  @pours[name] = pour
}

// An amendment mustn't change what has been judged, or take a result away from its pour.
fn Project.check_amendment(self, name: Name, known: Pour, amended: Pour) {
  if @has_final_result(known) {
    fail Refusal { reason: "pour {name} has a 28-day result, so it can't be amended" }
  }

  for age in Age.all {
    @check_kept(name, known.samples(age), amended.samples(age), amended.date)
  }

  @check_kept(name, known.extra_samples, amended.extra_samples, amended.date)
}

// `known` and `amended` are the pour's samples of one kind.
fn Project.check_kept(self, name: Name, known: [Name], amended: [Name], poured: time.Date) {
  for sample in known {
    if not @is_awaited(sample) and not amended.has(sample) {
      fail Refusal { reason: "sample {sample} is tested or void, so it has to stay as it is" }
    }

    if @results.get(sample) is some(lab) and lab.tested <= poured {
      fail Refusal { reason: "pour {name} has to be before the test of {sample}, on {lab.tested}" }
    }
  }
}

fn Project.check_samples(self, name: Name, pour: Pour) {
  if pour.final_samples.is_empty() { fail Refusal { reason: "pour {name} has no 28-day sample" } }
  var seen = Set<Name>()
  for sample in pour.all_samples() {
    if not seen.add(sample) { fail Refusal { reason: "sample {sample} is listed twice" } }
    if @sampled_from.get(sample) is some(other) and other != name {
      fail Refusal { reason: "sample {sample} was taken from pour {other}" }
    }
  }
}

// A result that's already recorded may be given again, since labs resend their sheets.
pub fn Project.add_result(edit self, sample: Name, lab: LabResult, today: time.Date) {
  claim if succeeds { @results.get(sample) == lab }

  pour = @pours[@pour_of(sample)]
  if @results.get(sample) is some(known) {
    if known == lab { return }
    recorded = "sample {sample} already has a result, {known.strength} on {known.tested}"
    fail Refusal { reason: "{recorded}. If that's wrong, void the sample" }
  }

  if lab.tested > today {
    fail Refusal { reason: "the test of {sample} is dated after today" }
  }

  if lab.tested <= pour.date {
    fail Refusal { reason: "the test of {sample} has to be after its pour, on {pour.date}" }
  }

  @results[sample] = lab
}

fn Project.pour_of(self, sample: Name) -> Name {
  @sampled_from.get(sample) else fail Refusal { reason: "there's no sample {sample}" }
}

// A voided sample isn't waited for, and its result doesn't count toward any strength. The result
// stays on record, and so does any failure that it caused.
pub fn Project.void(edit self, sample: Name, signature: Signature) {
  // **Voiding a 7-day or extra sample never meets a need that wasn't met.**
  claim every link: Link {
    if rules.is_under_need(old self, link) and not rules.is_final_of(self, link.support, sample) {
      rules.is_under_need(self, link)
    }
  }

  _ = @pour_of(sample)
  if @voided.get(sample) is some(earlier) {
    fail Refusal { reason: "sample {sample} was already voided {earlier.describe()}" }
  }

  @voided[sample] = signature
}

pub fn Project.is_awaited(self, sample: Name) -> Bool {
  not @results.has(sample) and not @voided.has(sample)
}

pub fn Project.awaits_final(self, pour: Pour) -> Bool {
  claim result == not rules.is_complete(self, pour)

  pour.final_samples.any(sample => @is_awaited(sample))
}

// As it's printed, and as gains and forecasts use it.
pub fn Project.strength(self, pour: Pour, age: Age) -> Strength? {
  claim if age is :final { (result is not none) == rules.has_counted_result(self, pour) }
  claim if age is :final and result is some(found) {
    exact = rules.strength_of(self, pour)
    found.units == exact.total / exact.count
  }

  @exact_strength(pour, age)?.rounded()
}

// The mean of the results that count, of those that have arrived.
pub fn Project.exact_strength(self, pour: Pour, age: Age) -> Mean? {
  claim if age is :final { (result is not none) == rules.has_counted_result(self, pour) }
  claim if age is :final and result is some(found) {
    found.fraction() == rules.strength_of(self, pour)
  }

  counted = pour.samples(age).filter_map(sample => @counted_result(pour, age, sample))
  prove if age is :final {
    counted == pour.final_samples.filter_map(sample => rules.counted_result(self, pour, sample))
  }

  Mean.of(counted)
}

fn Project.counted_result(self, pour: Pour, age: Age, sample: Name) -> Strength? {
  claim if age is :final { result == rules.counted_result(self, pour, sample) }

  lab = try @results.get(sample)
  if pour.is_on_time(age, lab) and not @voided.has(sample) { lab.strength } else { none }
}

// The lowest result from the latest day that has one that isn't void, or from any later day. Void
// 7-day and extra results are among them, so voiding one can't raise this. Work that isn't a pour
// shows nothing.
pub fn Project.strength_reached(self, name: Name) -> Strength? {
  claim every need: Strength {
    (result is some(strength) and strength >= need) == rules.has_shown(self, name, need)
  }

  pour = try @pours.get(name)
  trusted = pour.all_samples().filter(sample => not @voided.has(sample))
  trusted_results = trusted.filter_map(sample => @results.get(sample))
  prove every lab: LabResult {
    trusted_results.has(lab) == rules.is_trusted(self, name, lab)
  }

  latest = try trusted_results.max_by(lab => lab.tested.day_number())
  prove rules.is_trusted(self, name, latest)

  weighed = pour.early_samples
    + pour.extra_samples
    + pour.final_samples.filter(sample => not @voided.has(sample))
  results = weighed.filter_map(sample => @results.get(sample))
  prove every lab: LabResult { results.has(lab) == rules.is_weighed(self, name, lab) }
  recent = results.filter(lab => lab.tested.day_number() >= latest.tested.day_number())
  recent.min_by(lab => lab.strength)?.strength
}

pub fn Project.events(self, pour: Name) -> [Event] { @history.get(pour) else [] }

pub fn Project.is_flagged(self, pour: Name) -> Bool {
  @events(pour).last() is some(event) and event.leaves_flag()
}

// Does nothing if this failure already awaits a decision.
pub fn Project.add_failure(edit self, pour: Name, failure: Failure) {
  // A failure flags its pour, whatever was decided before.
  claim @is_flagged(pour) and @events(pour).has(:failed(failure))

  if @undecided(pour).has(:failed(failure)) { return }
  @history.get_or_insert(pour, []).push(:failed(failure))
}

// An engineer may reject a pour at any time, but can't accept one in advance of its results unless
// it's flagged.
pub fn Project.decide(edit self, name: Name, verdict: Verdict, signature: Signature) {
  claim every other: Name { other == name or @events(other) == (old self).events(other) }

  claim if fails { identical(self, old self) }
  claim if succeeds {
    @events(name) == (old self).events(name) + [:decided(verdict, signature)]
  }

  claim if succeeds {
    @is_flagged(name) == (verdict != :accepted and verdict != :repaired)
  }

  pour = @pours.get(name) else fail Refusal { reason: "there's no pour {name}" }
  if verdict != :rejected and not @is_flagged(name) and @awaits_final(pour) {
    fail Refusal { reason: "pour {name} isn't flagged, and still awaits 28-day results" }
  }

  @history.get_or_insert(name, []).push(:decided(verdict, signature))
}

// The failures that a decision made now would cover: those since the pour was last released, oldest
// first and each once.
pub fn Project.unreleased_failures(self, pour: Name) -> List<Failure> {
  var failures = List<Failure>()
  for event in @events(pour) {
    if event is :failed(failure) { failures.push_unique(failure) }
    if not event.leaves_flag() { failures.clear() }
  }

  failures
}

// The failures since the last decision of any kind.
pub fn Project.undecided(self, pour: Name) -> [Event] {
  claim every event in result { @events(pour).has(event) and @is_flagged(pour) }

  events = @events(pour)
  decision = events.find_last_where(event => event is :decided(_, _)) else return events
  events[decision + 1..]
}

// Plans change, so this replaces any earlier plan for the same work.
pub fn Project.set_work(edit self, name: Name, work: Work) {
  @check_not_cancelled(name)
  @work[name] = work
}

// Work stays upcoming after its planned date. It ends when it's marked as done or cancelled, or
// when a pour of the same name is loaded.
pub fn Project.is_upcoming(self, name: Name) -> Bool {
  @work.get(name) is some(work)
    and not work.is_done
    and not @pours.has(name)
    and not @cancelled.has(name)
}

// The work stays on record, with its permits, but loses its links. Returns what it carried, by
// name.
pub fn Project.cancel(edit self, work: Name, signature: Signature) -> List<Name> {
  claim if fails { identical(self, old self) }
  claim if succeeds {
    (old self).is_upcoming(work) and @cancelled.get(work) == signature
  }

  claim every other: Name {
    other == work or @is_upcoming(other) == (old self).is_upcoming(other)
  }

  // **It takes away the work's own links and needs, and no others.** It adds none.
  claim if succeeds {
    every below: Name, above: Name {
      @carried_by(below).has(above)
        == ((old self).carried_by(below).has(above) and below != work and above != work)
    }
  }

  claim if succeeds {
    every link: Link {
      @needs.get(link)
        == if link.support == work or link.above == work { none } else { (old @needs).get(link) }
    }
  }

  // This is no way around a flag. All else that rested on a flagged pour still does.
  claim every pour: Name {
    if succeeds and @is_flagged(pour) and pour != work {
      every other in structure.resting_on(old self, [pour]) {
        other == work or other == pour or structure.resting_on(self, [pour]).has(other)
      }
    }
  } by {
    prove if succeeds and pour != work {
      structure.encloses(old self, work, pour, structure.resting_on(self, [pour]))
    }
  }

  @check_upcoming(work)
  if structure.held_only_through(self, work) is some((pour, above)) {
    fail Refusal {
      reason: "{pour} is flagged, and holds {above} only through {work}, "
        + "so {work} stays until an engineer decides",
    }
  }

  carried = @carried_by(work).sorted()
  @cancelled[work] = signature
  @carries.retain((support, _) => support != work)
  for _, edit others in @carries {
    invariant every below: Name, above: Name {
      @carried_by(below).has(above)
        == ((old self).carried_by(below).has(above)
          and below != work
          and (above != work or _rest.has(below)))
    }

    others.retain(above => above != work)
  }

  @needs.retain((link, _) => link.support != work and link.above != work)
  carried
}

pub fn Project.check_upcoming(self, name: Name) {
  @check_known(name)
  @check_not_cancelled(name)
  if not @is_upcoming(name) { fail Refusal { reason: "{name} isn't upcoming work" } }
}

fn Project.check_not_cancelled(self, name: Name) {
  if @cancelled.get(name) is some(signature) {
    fail Refusal { reason: "{name} was cancelled {signature.describe()}" }
  }
}

// By planned date, and then in the order of loading.
pub fn Project.upcoming(self) -> List<Name> {
  claim every name in result { not @cancelled.has(name) }

  @work.keys().filter(name => @is_upcoming(name)).sorted_by(name => @work[name].planned)
}

pub fn Project.permit_events(self, work: Name) -> [PermitEvent] { @permits.get(work) else [] }

// The work's latest permit, unless it was withdrawn. Whether it still stands is for `readiness` to
// say.
pub fn Project.last_permit(self, work: Name) -> read Permit? {
  if @permit_events(work).last() is some(:permitted(permit)) { permit } else { none }
}

pub fn Project.add_permit(edit self, work: Name, permit: Permit) {
  @permits.get_or_insert(work, []).push(:permitted(permit))
}

pub fn Project.withdraw_permit(edit self, work: Name, withdrawal: Withdrawal) {
  @permits.get_or_insert(work, []).push(:withdrawn(withdrawal))
}

// Both names have to be known, since a misspelled one would stop a flag from spreading. With no
// `need`, the link keeps any that it has.
pub fn Project.add_support(edit self, support: Name, above: Name, need: Reading? = none) {
  claim if succeeds { @carried_by(support).has(above) }

  @check_not_cancelled(support)
  @check_not_cancelled(above)
  @check_known(support)
  @check_known(above)
  @carries.get_or_insert(support, []).push_unique(above)
  if need is some(figure) { @needs[Link { support, above }] = figure }
}

// Takes back a link that was loaded by mistake.
pub fn Project.remove_support(edit self, support: Name, above: Name) {
  // This is no way around a flag.
  claim if succeeds {
    not (old self).is_flagged(support) and not structure.held(old self).has(support)
  }

  // It takes away this link, and no other.
  claim if fails { identical(self, old self) }
  claim if succeeds {
    every below: Name, each: Name {
      @carried_by(below).has(each)
        == ((old self).carried_by(below).has(each) and (below, each) != (support, above))
    }
  }

  // The link's need goes with it, and every other link keeps its own.
  claim if succeeds {
    every link: Link {
      @needs.get(link)
        == if link == Link { support, above } { none } else { (old @needs).get(link) }
    }
  }

  if not @carried_by(support).has(above) {
    fail Refusal { reason: "{above} doesn't rest directly on {support}" }
  }

  if @is_flagged(support) or structure.held(self).has(support) {
    fail Refusal { reason: "{support} is flagged, so its links stay until an engineer decides" }
  }

  @carries[support].retain(each => each != above)
  @needs.retain((link, _) => link != Link { support, above })
}

pub fn Project.is_known(self, name: Name) -> Bool { @pours.has(name) or @work.has(name) }

pub fn Project.check_known(self, name: Name) {
  if not @is_known(name) { fail Refusal { reason: "there's no pour or work {name}" } }
}

// The name has to be that of a pour or of some work.
pub fn Project.describe(self, name: Name) -> Text {
  if @pours.get(name) is some(pour) { return pour.describe() }
  @work[name].describe(is_cancelled: @cancelled.has(name))
}

pub fn Project.carried_by(self, support: Name) -> [Name] { @carries.get(support) else [] }
