// Lemmas on why no group's cost is negative, and why a small group is rare.

part of reports

proof fn sharing_never_takes_more(size_class: SizeClass, a: Int, b: Int) {
  require a >= 0, b >= 0

  claim bytes_for(size_class, a) <= bytes_for(size_class, a + b)
  claim bytes_for(size_class, a + b) <= bytes_for(size_class, a) + bytes_for(size_class, b)
}

proof fn runs_hold_their_objects(size_class: SizeClass, pages: Int, slots: Int, objects: Int) {
  require size_class.cuts(pages, slots), objects <= slots

  claim bytes_for(size_class, objects) <= 4096 * pages
}

proof fn slots_fill_their_runs(size_class: SizeClass, pages: Int, slots: Int, objects: Int) {
  require size_class.cuts(pages, slots)

  claim if slots <= objects { 4096 * pages <= bytes_for(size_class, objects) }
}

proof fn groups_hold_their_peaks(
  rows: [GroupReport],
  registered: Registry,
  pages: Slots,
  counts: Usage,
) {
  require are_in_step(registered, pages, counts), rows.size == registered.groups.size
  require are_fully_charged(rows, registered, pages, counts)

  claim rows.sum(row => row.held_bytes) == 4096 * pages.assigned_pages
  claim rows.sum(row => row.cost_bytes) == 4096 * pages.assigned_pages
  claim every row in rows {
    row.objects_at_peak >= 0
      and bytes_for(counts.class_of(row.id).size_class, row.objects_at_peak) <= row.held_bytes
  } by {
    runs_hold_their_objects(
      counts.class_of(row.id).size_class,
      pages.pools[row.id].pages,
      pages.slot_count(row.id),
      row.objects_at_peak,
    )
  }
}
