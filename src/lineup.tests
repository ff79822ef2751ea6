import ./fixtures { programme, tv }
import ./xmltv

fn lineup_of(elements: [Text]) -> Lineup { Lineup.of(xmltv.read(tv(elements)).listings) }

test "programs may touch, or share a time on different channels" {
  lineup = lineup_of([
    programme("two", "1800-2000", "Film"),
    programme("one", "1900-2000", "Quiz"),
    programme("one", "1800-1900", "News"),
  ])

  expect lineup.listings.map(listing => listing.titles[0]) == ["News", "Quiz", "Film"]
}

test "programs that overlap are refused" {
  times = each("1859-2000", "1800-1900", "1810-1820", "1800", "1830")
  elements = [
    programme("one", "1800-1900", "News"),
    programme("two", "1805-1900", "Film"),
    programme("one", times, "Quiz"),
  ]

  expect lineup_of(elements) fails Problem {
    message: `programme 1 ("News" on one) overlaps programme 3 ("Quiz" on one)`,
  }
}
