// Why the rules that an explanation names are enough to give the release.
part of reasons

// If the best release under some rules keeps all the others, it's the best under them all.
proof fn nothing_else_matters(
  rules: [Rule],
  mended: Release,
  asked: Release,
  constraints: Constraints,
) {
  require is_best_under(rules, mended, asked, constraints)
  require every rule: Rule { rules.has(rule) or not breaks(rule, mended, constraints) }

  claim every chosen: Release {
    if release.is_best(chosen, asked, constraints.turbine_flows, constraints.bounds) {
      chosen == mended
    }
  }
}

spec fn rules_left(known: [Rule]) -> Int {
  opaque

  claim result >= 0

  Rule.all.count(rule => not known.has(rule))
}

// Each reason names a new rule, so an explanation comes to an end.
proof fn fewer_rules_are_left(before: [Rule], after: [Rule], new: Rule) {
  require every rule in before { after.has(rule) }, after.has(new), not before.has(new)
  claim rules_left(after) < rules_left(before)

  fewer_are_left(Rule.all, before, after, new)
}

proof fn fewer_are_left(all: [Rule], before: [Rule], after: [Rule], new: Rule) {
  require every rule in before { after.has(rule) }, after.has(new), not before.has(new)
  claim all.count(rule => not after.has(rule)) + Int(all.has(new))
    <= all.count(rule => not before.has(rule))
}
