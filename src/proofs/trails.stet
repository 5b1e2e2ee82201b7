// The lemma that keeps each section linked to its trail as more are added.
part of trails

// Whether `above` would be in the trail of a section that came right after `sections`.
spec fn would_be_under(sections: [IndexedSection], page: Int, level: Int?, above: Int) -> Bool {
  0 <= above < sections.size
    and is_deeper(page, level, sections[above])
    and (above == sections.size - 1 or is_under(sections, sections.size - 1, above))
}

pub spec fn is_parent_of_next(
  sections: [IndexedSection],
  page: Int,
  level: Int?,
  parent: Size?,
) -> Bool {
  opaque
  (if parent is some(nearest) { would_be_under(sections, page, level, nearest) })
    and every above in 0..sections.size {
      if would_be_under(sections, page, level, above) {
        parent is some(nearest) and above <= nearest
      }
    }
}

pub proof fn stay_linked(sections: [IndexedSection], next: IndexedSection) {
  require are_linked(sections),
    is_parent_of_next(sections, next.page, next.section.level, next.parent)
  claim are_linked(sections + [next])
}
