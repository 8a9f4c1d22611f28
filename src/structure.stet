// Follows what supports what.
//
// To find what's above something, use `resting_on` or `held`. To find what's below it, use
// `direct_supports` or `all_below`. But in a tall building, calling `all_below` for each of many
// names would copy most of the site each time, so two searches are kept for their speed:
// - `SupportGraph.bases_below` gives the whole answer for some names, as `ready` needs.
// - `first_bases_below` gives the start of the answer for every name, as the report needs.
part proofs/structure

import graph
import ./name { Name }
import ./project { Project }

// Returns all that rests on any of `bases`, directly or through other pours and work.
pub fn resting_on(project: Project, bases: [Name]) -> Set<Name> {
  claim every base in bases {
    every above in project.carried_by(base) { result.has(above) }
  }

  claim every below in result {
    every above in project.carried_by(below) { result.has(above) }
  }

  claim every above in result {
    (any base in bases { project.carried_by(base).has(above) })
      or any below in result { project.carried_by(below).has(above) }
  }

  claim is_found_from(project, bases, result.keys())

  graph.reachable(
    bases.flat_map(base => copy project.carried_by(base)),
    below => copy project.carried_by(below),
  )
}

pub fn flagged_pours(project: Project) -> List<Name> {
  project.pours.keys().filter(name => project.is_flagged(name))
}

// Returns the pours and work that are flagged because of what they rest on.
pub fn held(project: Project) -> Set<Name> {
  // **Flags spread.** What rests on a flagged pour is held, and so is what rests on that.
  claim every pour, _ in project.pours {
    if project.is_flagged(pour) {
      every above in project.carried_by(pour) { result.has(above) }
    }
  }

  claim every below in result {
    every above in project.carried_by(below) { result.has(above) }
  }

  // Nothing is held unless something directly below it is flagged or held.
  claim every above in result {
    any below: Name {
      project.carried_by(below).has(above) and (project.is_flagged(below) or result.has(below))
    }
  }

  resting_on(project, flagged_pours(project))
}

// Returns what's held, but has been poured or done already.
pub fn built_on_failures(project: Project) -> List<Name> {
  held(project).keys().filter(name => not project.is_upcoming(name))
}

// Returns a flagged pour, and something that rests on it only by way of `work`, if there's any.
pub fn held_only_through(project: Project, work: Name) -> (Name, Name)? {
  claim if result is none {
    every pour: Name, kept: Set<Name> {
      if project.is_flagged(pour) and encloses(project, work, pour, kept) {
        every name in resting_on(project, [pour]) { name == work or name == pour or kept.has(name) }
      }
    }
  }

  // What still rests on the nearest flagged pours rests on those below them too.
  supports = direct_supports(project)
  near = graph.reachable(supports.get(work) else [], name => {
    if project.is_flagged(name) { [] } else { copy (supports.get(name) else []) }
  })

  for pour in near {
    invariant every done in near {
      _rest.has(done) or not project.is_flagged(done) or has_way_around(project, work, done)
    }

    if not project.is_flagged(pour) { continue }
    around = graph.reachable([pour], name => project.carried_by(name).filter(each => each != work))
    if project.carried_by(work).first_where(each => not around.has(each)) is some(above) {
      return (pour, above)
    }

    prove every kept: Set<Name> {
      if encloses(project, work, pour, kept) {
        every name in around.keys() { name == pour or kept.has(name) }
      }
    } by {
      stays_inside(
        around.keys(),
        (below, above) => project.carried_by(below).has(above) and above != work,
        name => name == pour or kept.has(name),
      )
    }
  }

  prove every pour: Name, kept: Set<Name> {
    if project.is_flagged(pour) and encloses(project, work, pour, kept) {
      every name in resting_on(project, [pour]) { name == work or name == pour or kept.has(name) }
    }
  } by {
    nearest_are_enough(project, work, near, pour, kept, resting_on(project, [pour]).keys())
  }

  none
}

// Returns what each name rests on directly.
pub fn direct_supports(project: Project) -> Map<Name, List<Name>> {
  claim every support: Name, above: Name {
    (result.get(above) else []).has(support) == project.carried_by(support).has(above)
  }

  var supports = Map<Name, List<Name>>()
  for support, carried in project.carries {
    invariant every below: Name, above: Name {
      (supports.get(above) else []).has(below)
        == (project.carried_by(below).has(above) and not _rest.has(below))
    }

    spec earlier = supports
    for at, above in carried {
      invariant every below: Name, each: Name {
        (supports.get(each) else []).has(below)
          == ((earlier.get(each) else []).has(below)
            or (below == support and carried[..at].has(each)))
      }

      supports.get_or_insert(above, []).push(support)
    }
  }

  supports
}

// Returns all that `top` rests on, nearest first. `supports` comes from `direct_supports`.
pub fn all_below(supports: Map<Name, List<Name>>, top: Name) -> List<Name> {
  graph.reachable(supports.get(top) else [], name => copy (supports.get(name) else [])).keys()
}

// The links between numbered names, so that a search down them hashes and copies no name.
pub type SupportGraph { names: Set<Name>, down: graph.Graph }

pub fn SupportGraph.new(project: Project) -> SupportGraph {
  names = Set.of(project.pours.keys() + project.work.keys())
  var supports = List.filled(names.size, List<Int>())
  for support, carried in project.carries {
    for above in carried { supports[number(names, above)].push(number(names, support)) }
  }

  SupportGraph { names, down: graph.Graph.of_lists(supports) }
}

// Returns those of `bases` that `top` rests on, however far down, in the order given.
pub fn SupportGraph.bases_below(self, top: Name, bases: [Name]) -> List<Name> {
  claim every base in result { bases.has(base) }

  if bases.is_empty() { return [] }

  // allow(slow-guard): the list that's checked has one item.
  is_reached = @down.reached([number(@names, top)])
  bases.filter(base => base != top and is_reached[number(@names, base)])
}

fn number(names: Set<Name>, name: Name) -> Int {
  names.position(name) else panic("it's the name of a pour or of some work")
}

// For all that rests on any of `bases`, returns the first `limit` of them that it rests on. This
// searches up from each base, and the limit keeps that linear however many bases there are.
pub fn first_bases_below(project: Project, bases: [Name], limit: Size) -> Map<Name, List<Name>> {
  var below = Map<Name, List<Name>>()
  for base in bases {
    // Once a name has its fill of bases, so has all that rests on it.
    reached = graph.reachable([base], name => {
      project.carried_by(name).filter(above => (below.get(above)?.size else 0) < limit)
    })

    for name in reached {
      if name != base { below.get_or_insert(name, []).push(base) }
    }
  }

  below
}

// Returns some names that each support the next, and the last the first, if there are any.
pub fn find_circle(project: Project) -> List<Name>? {
  var names = Set<Name>(), links = List<(Name, Name)>()
  for support, carried in project.carries {
    names.add(support)
    for above in carried {
      names.add(above)
      links.push((support, above))
    }
  }

  :cycle(circle) = graph.dependency_order(names.keys(), links) else return none
  circle
}
