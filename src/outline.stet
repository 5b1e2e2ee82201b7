// The headings of an open page, one of which is chosen.
import ./library { Library }
import ./reader { Reader }

// `headings` are places in `Library.sections`, and `chosen` is a place in `headings`.
pub data Outline { headings: List<Size>, chosen: Size } where chosen < headings.size

// Returns the outline, with the section that's being read chosen, or none if there's no heading.
pub fn of(library: Library, open: Reader) -> Outline? {
  // It has every heading of the page, in order, and nothing else.
  claim every number, indexed in library.sections {
    (result is some(outline) and outline.headings.has(number))
      == (indexed.page == open.page and indexed.section.level is not none)
  }

  claim if result is some(outline) {
    every place in 1..outline.headings.size {
      outline.headings[place - 1] < outline.headings[place]
    }
  }

  reading = open.reading_offset()
  var headings = List<Size>(), chosen = 0
  for number, indexed in library.sections {
    if indexed.page != open.page or indexed.section.level is none { continue }
    if indexed.section.span.start <= reading { chosen = headings.size }
    headings.push(number)
  }

  if headings.is_empty() { none } else { Outline { headings, chosen } }
}
