// All that has been recorded about a site. Only this module can change it.
import json { Json }
import ./name { Name }
import ./records { Mix }

pub type Project { pub readonly mixes: Map<Name, Mix> = Map() }

pub Project is Json { is_saved = true }

// Why a change wasn't made, in words for the user.
pub data Refusal { reason: Text }

pub fn Project.new() -> Project { Project {} }

pub fn Project.add_mix(edit self, name: Name, mix: Mix) {
  if @mixes.get(name) is some(known) and known != mix {
    fail Refusal { reason: "mix {name} is already recorded with other limits" }
  }

  @mixes[name] = mix
}
