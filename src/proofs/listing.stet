// What the loops in listing.stet have done so far.
part of listing

spec fn comes_before(link: Link, source: Int, index: Int) -> Bool {
  link.source < source or (link.source == source and link.index < index)
}

// Whether these are, in order, the links to `target` that come before this source and index, and
// that do or don't keep it alive.
spec fn are_found(
  heap: Snapshot,
  links: [Link],
  target: Int,
  is_holding: Bool,
  source: Int,
  index: Int,
) -> Bool {
  (every link: Link {
    links.has(link)
      == (is_link(heap, link)
        and link.target == target
        and keeps_alive(heap, link) == is_holding
        and comes_before(link, source, index))
  })
    and every later, link in links {
      every at in 0..later { comes_before(links[at], link.source, link.index) }
    }
}
