// Works out a section's trail, which is the headings that it's under.
part proofs/trails

import ./library { IndexedSection }

// Whether `above` is in the trail of `number`: every section after it, as far as that one, is in
// its page and has a larger level number.
pub spec fn is_under(sections: [IndexedSection], number: Int, above: Int) -> Bool {
  0 <= above < number < sections.size and every later in above + 1..number + 1 {
    is_deeper(sections[later].page, sections[later].section.level, sections[above])
  }
}

spec fn is_deeper(page: Int, level: Int?, above: IndexedSection) -> Bool {
  page == above.page
    and level is some(inner)
    and above.section.level is some(outer)
    and inner > outer
}

// Whether each section's `parent` is the nearest of its trail, and none only if it has no trail.
pub spec fn are_linked(sections: [IndexedSection]) -> Bool {
  opaque
  every number, indexed in sections {
    (if indexed.parent is some(parent) { is_under(sections, number, parent) })
      and every above in 0..number {
        if is_under(sections, number, above) { indexed.parent is some(parent) and above <= parent }
      }
  }
}

// Returns the parent for a section that comes right after `sections`.
pub fn parent_of_next(sections: [IndexedSection], page: Size, level: Int?) -> Size? {
  proved require are_linked(sections)
  claim is_parent_of_next(sections, page, level, result)

  // It can only be the last section or one of that one's trail, so this skips their siblings.
  var above = try Size.of(sections.size - 1)
  while not can_hold(sections[above], page, level) {
    invariant every nearer in above + 1..sections.size {
      not would_be_under(sections, page, level, nearer)
    }

    above = try sections[above].parent
  }

  above
}

fn can_hold(above: IndexedSection, page: Size, level: Int?) -> Bool {
  (some(outer), some(inner)) = (above.section.level, level) else return false
  above.page == page and outer < inner
}

// Returns a section's trail, outermost first.
pub fn of(sections: [IndexedSection], number: Size) -> List<Size> {
  parent = sections[number].parent else return []
  var trail = of(sections, parent)
  trail.push(parent)
  trail
}

// Given which sections' headings have something, returns which sections' trails do. Each takes its
// answer from its parent, so a heading costs the same however many sections are under it.
pub fn inherited(sections: [IndexedSection], is_in_heading: [Bool]) -> List<Bool> {
  proved require are_linked(sections) and is_in_heading.size == sections.size
  claim result.size == sections.size
  claim every number, is_in in result {
    is_in == any above in 0..number { is_under(sections, number, above) and is_in_heading[above] }
  }

  var is_in_trail = List<Bool>()
  for indexed in sections {
    is_in_trail.push(
      indexed.parent is some(parent) and (is_in_heading[parent] or is_in_trail[parent])
    )
  }

  is_in_trail
}
