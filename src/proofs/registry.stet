// A lemma on what happens when a longer type joins a group.

part of registry

proof fn growing_admits_no_more(layout: [Kind], is_private: Bool, before: Group, after: Group) {
  require before.size_class == after.size_class, before.is_private == after.is_private
  require covers(after.layout, before.layout)

  claim if may_share(layout, is_private, after) { may_share(layout, is_private, before) }
}
