// Groups 0 to 2 are in one size class, and group 3 is in another.
type GroupNumber = Int where 0 <= it < 4
type Step = allocate(GroupNumber) | free(GroupNumber)

test "the counts at a peak are those that copying them all would give" (steps: List<Step>) {
  var usage = Usage.new(), live = [0; 4], at_peak = [0; 4]
  usage.add_member()
  for words in [2, 2, 2, 4] { usage.add_group(SizeClass.for_words(words)) }

  for step in steps {
    match step {
      :allocate(group) => {
        usage.count_allocation(MemberId(0), GroupId(group))
        live[group] += 1
      }
      :free(group) => if live[group] > 0 {
        usage.count_free(GroupId(group))
        live[group] -= 1
      }
    }

    if live[..3].sum() > at_peak[..3].sum() { at_peak[..3].copy_from(live[..3]) }
    at_peak[3] = max(at_peak[3], live[3])

    expect usage.classes.map(class => class.peak) == [at_peak[..3].sum(), at_peak[3]]
    for group in 0..4 {
      expect usage.live(GroupId(group)) == live[group]
      expect usage.live_at_peak(GroupId(group)) == at_peak[group]
    }
  }
}
