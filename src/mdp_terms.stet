// Terms for the proofs of the searches in mdp.stet.
part of mdp

// Each choice that's listed for a node may lead to it.
spec fn are_sources(sources: [List<ChoiceId>], nodes: [Node]) -> Bool {
  every target, ids in sources {
    every id in ids {
      nodes.get(id.node) is some(node)
        and node.choices.get(id.index) is some(choice)
        and any outcome in choice.outcomes { outcome.target == target }
    }
  }
}

spec fn lists_choices(sources: [List<ChoiceId>], at: Int, choices: [Choice]) -> Bool {
  every index, choice in choices {
    every outcome in choice.outcomes { lists(sources, outcome.target, at, index) }
  }
}

spec fn lists(sources: [List<ChoiceId>], target: Int, at: Int, index: Int) -> Bool {
  sources.get(target) is some(ids) and any id in ids { id.node == at and id.index == index }
}

// The search has come to this node, or is going to.
spec fn is_due(at: Int, is_clear: [Bool], pending: [Size]) -> Bool {
  not is_in(is_clear, at) or any each in pending { each == at }
}

spec fn are_due(ids: [ChoiceId], strategy: [Size?], is_clear: [Bool], pending: [Size]) -> Bool {
  every id in ids {
    if permits(strategy, id.node, id.index) { is_due(id.node, is_clear, pending) }
  }
}

spec fn is_allowed(allowed: [List<Bool>], at: Int, index: Int) -> Bool {
  allowed.get(at) is some(flags) and is_in(flags, index)
}

spec fn is_narrower(allowed: [List<Bool>], before: [List<Bool>]) -> Bool {
  allowed.size == before.size and every at, flags in allowed {
    flags.size == before[at].size and is_part_of(flags, before[at])
  }
}

spec fn has_choice(allowed: [List<Bool>], at: Int) -> Bool {
  allowed.get(at) is some(flags) and flags.has(true)
}

spec fn are_counts(counts: [Int], allowed: [List<Bool>]) -> Bool {
  counts.size == allowed.size
    and every at, flags in allowed { counts[at] == flags.count(flag => flag) }
}

// The node is one of the targets, or has lost its last choice.
spec fn is_cut(at: Int, targets: [Size], before: [List<Bool>], allowed: [List<Bool>]) -> Bool {
  (any target in targets { target == at })
    or (has_choice(before, at) and not has_choice(allowed, at))
}

spec fn are_barred(ids: [ChoiceId], allowed: [List<Bool>]) -> Bool {
  every id in ids { not is_allowed(allowed, id.node, id.index) }
}

// The region has no pending node in it, and a driver can keep to it by allowed choices.
spec fn can_stay(region: [Bool], nodes: [Node], pending: [Size], allowed: [List<Bool>]) -> Bool {
  (every each in pending { not is_in(region, each) }) and every at, node in nodes {
    if is_in(region, at) and node.choices.size > 0 {
      any index, choice in node.choices {
        is_allowed(allowed, at, index) and keeps_to(choice, region)
      }
    }
  }
}
