// The definitions that the claims in registry.stet are written in. None of them is compiled.

part of registry

// Whether a type with some layout could be in a group.
spec fn may_share(layout: [Kind], is_private: Bool, group: Group) -> Bool {
  opaque

  not is_private
    and not group.is_private
    and slot_size(layout.size) == group.size_class.slot_words
    and (covers(layout, group.layout) or covers(group.layout, layout))
}

// The words that a group is listed under in the index.
spec fn prefix_of(layout: [Kind]) -> [Kind] {
  layout[..shared_words(layout.size).clamp(0, layout.size)]
}

// Whether each group still has the same slots, and every word of them that had a kind has kept it.
pub spec fn keeps_kinds(before: [Group], after: [Group]) -> Bool {
  before.size <= after.size and every i, group in before {
    after[i].size_class == group.size_class and covers(after[i].layout, group.layout)
  }
}
