// Lemmas about what rests on what.
part of structure

// Each name rests directly on one of the bases, or on an earlier name.
spec fn is_found_from(project: Project, bases: [Name], names: [Name]) -> Bool {
  every at, name in names {
    (any base in bases { project.carried_by(base).has(name) })
      or any earlier in 0..at { project.carried_by(names[earlier]).has(name) }
  }
}

// Whatever rests directly on `pour`, or on one of `names`, is among them too, unless it's `work`.
pub spec fn encloses(project: Project, work: Name, pour: Name, names: Set<Name>) -> Bool {
  every below: Name, above: Name {
    if (below == pour or names.has(below)) and project.carried_by(below).has(above) {
      above == work or names.has(above)
    }
  }
}

// All that `work` carries can be reached from `pour` without passing through it.
spec fn has_way_around(project: Project, work: Name, pour: Name) -> Bool {
  every names: Set<Name> {
    if encloses(project, work, pour, names) {
      every above in project.carried_by(work) { above == pour or names.has(above) }
    }
  }
}

// A search never leaves a region that no step leads out of.
proof fn stays_inside(found: [Name], leads: fn(Name, Name) -> Bool, is_inside: fn(Name) -> Bool) {
  require every at, name in found {
    is_inside(name) or any earlier in 0..at { leads(found[earlier], name) }
  }

  require every from: Name, to: Name {
    if is_inside(from) and leads(from, to) { is_inside(to) }
  }

  claim every name in found { is_inside(name) }

  if found.size > 0 { stays_inside(found[..found.size - 1], leads, is_inside) }
}

// `near` is what's below `work`, as far down as the first flagged pours.
proof fn nearest_are_enough(
  project: Project,
  work: Name,
  near: Set<Name>,
  pour: Name,
  kept: Set<Name>,
  found: [Name],
) {
  require every below: Name, above: Name {
    if project.carried_by(below).has(above)
        and (above == work or (near.has(above) and not project.is_flagged(above))) {
      near.has(below)
    }
  }

  require every name in near {
    not project.is_flagged(name) or has_way_around(project, work, name)
  }

  require project.is_flagged(pour), encloses(project, work, pour, kept)
  require is_found_from(project, [pour], found)
  claim every name in found { name == work or name == pour or kept.has(name) }

  // Either the pour leads to one of those flagged pours, or it doesn't lead to `work` at all.
  if any name in near {
    project.is_flagged(name) and (name == pour or kept.has(name))
  } {
    prove every name in kept { encloses(project, work, name, kept) }
    prove every above in project.carried_by(work) { above == pour or kept.has(above) }
    stays_inside(
      found,
      (below, above) => project.carried_by(below).has(above),
      name => name == work or name == pour or kept.has(name),
    )
  } else {
    stays_inside(
      found,
      (below, above) => project.carried_by(below).has(above),
      name => (name == pour or kept.has(name)) and not near.has(name),
    )
  }
}
