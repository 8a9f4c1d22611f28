// The facts that inspectors, labs and engineers record.
import ./strength { Gain, Reading }

pub type PourCount = Int where it >= 1
pub type StartingGain = Gain where 1 <= it <= 10

// The project's limits for one mix.
pub data Mix {
  min_result: Reading,          // for each 28-day result
  min_average: Reading,         // for each running average
  average_of: PourCount,        // how many consecutive pours a running average covers
  starting_gain: StartingGain,  // the gain to expect until the mix has results to learn from
}
