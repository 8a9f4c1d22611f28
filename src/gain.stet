// Learns how much strength each mix usually gains between 7 and 28 days.
import ./name { Name }
import ./project { Project }
import ./records { Pour }
import ./strength { Gain }

// With fewer pours than this, one odd pour could set the median.
const enough_pours = 3

pub data UsualGain { gain: Gain, pours: Size }

// The median of the pours' gains. Until there are enough, the starting gain counts as one more.
pub fn usual(project: Project, mix: Name) -> UsualGain {
  var gains = project.pours.filter_map((_, pour) => {
    if pour.mix == mix { observed(project, pour) } else { none }
  })

  pours = gains.size
  if pours < enough_pours { gains.push(project.mixes[mix].starting_gain) }
  UsualGain { gain: lower_median(gains), pours }
}

fn observed(project: Project, pour: Pour) -> Gain? {
  if project.awaits_final(pour) { return none }
  early = try project.strength(pour, :early)
  final = try project.strength(pour, :final)
  if early == 0 { return none }
  Gain.from_ratio(final.units, early.units, :down) else panic("two Readings' ratio fits in a Gain")
}

// Of two middle values, the lower gives the earlier warning.
fn lower_median(gains: [Gain]) -> Gain {
  require not gains.is_empty()

  gains.sorted()[(gains.size - 1) / 2]
}

pub fn UsualGain.source(self) -> Text {
  pours = @pours.with_noun("pour", "pours")
  if @pours == 0 {
    "the starting gain"
  } else if @pours < enough_pours {
    "{pours} and the starting gain"
  } else {
    pours
  }
}
