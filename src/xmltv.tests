// These tests call the real Python.
import sim
import tasks
import ./fixtures { game, pregame, programme, tv }
import ./if_necessary { retitled }

fn problem_with(source: [u8]) -> Text {
  _ = read(source) catch e { return e.message }
  "accepted"
}

test "programs, games and pregame shows are told apart" {
  file = read(tv([
    `<channel id="two"/>`,
    programme("one", "1800-1830", "Q &amp; A", `<episode-num system="xmltv_ns">1.2.</episode-num>`),
    pregame("one", "1830-1900", "east/3"),
    game("one", "1900-2130", "east/3"),
  ]))

  east = GameId { series: "east", number: 3 }
  expect file.channels == Set.of(["one", "two"])
  expect file.listings.map(listing => listing.tag)
    == [none, Tag { game: east, role: :pregame }, Tag { game: east, role: :game }]
  expect file.listings[0].title() == "Q & A"
  expect file.listings[2].slot.stop - file.listings[2].slot.start == 150m
}

test "a program with no stop runs until the next one on its channel" {
  listings = read(tv([
    programme("one", "2000", "Last"),
    programme("two", "2100", "Elsewhere"),
    programme("one", "1800", "First"),
  ])).listings

  expect listings.map(listing => listing.slot.stop - listing.slot.start) == [1s, 1s, 2h]
  expect listings.map(listing => listing.ending)
    == [:unknown, :unknown, :implied("20270518200000 +0000")]
}

test "a file is read in the encoding that it declares" {
  (before, after) = tv([programme("one", "1800", "Caf#")]).cut('#')
  declaration = `<?xml version="1.0" encoding="ISO-8859-1"?>`
  source = concat([declaration, before, [0xe9], after else ""])
  expect read(source).listings[0].title() == "Café"
}

test "a long comment is skipped in any encoding, whatever it holds" {
  declaration = "<?xml version=\"1.0\" encoding=\"{each("UTF-8", "ISO-8859-1")}\"?>"
  comment = "<!--{"&amp;".repeat(2000)}<?playoff-displaced?>-->"
  file = read(declaration + tv([comment, programme("one", "1800", "Ne{comment}ws")]))
  expect file.listings.map(listing => listing.titles) == [["News"]]
}

test "a file that isn't XMLTV is refused" {
  expect problem_with("<tv>").contains("it isn't XMLTV")
  expect problem_with("<rss/>").contains("the root element is <rss>, and not <tv>")
  expect problem_with(`<!DOCTYPE tv [<!ENTITY x SYSTEM "results.csv">]><tv>&x;</tv>`)
    .contains("undefined entity")
}

test "wherever a listing is put, and however it's spelled, it's read or the file is refused" {
  name = each("programme", "program", "Programme", "x:programme")
  listing = game("one", "1900-2100", "east/1").replace("programme", name)
  places: List<Text> = [
    "#",
    "<tv>#</tv>",
    "<day>#</day>",
    `<channel id="one">#</channel>`,
    programme("two", "1800", "News", "#"),
  ]
  body = each(places).replace("#", each(places)).replace("#", listing)
  source = `<tv xmlns:x="urn:example">` + body + "</tv>"

  file = read(source) catch e {
    expect e.message.ends_with("isn't a <programme> directly inside <tv>")
    return
  }

  expect file.listings.size == source.count(" start=")
}

test "elements that aren't listings are accepted, even those of a programme that have a time" {
  rerun = `<previously-shown start="20260518180000" channel="two"/>`
  file = read(tv([`<source name="desk"/>`, programme("one", "1800", "News", rerun)]))
  expect file.listings.size == 1
}

test "a programme that can't be understood is refused" {
  valid = tv([game("one", "1900-2130", "east/3")])
  problems = [
    ("channel=", "station=", "has no channel"),
    ("title>", "desc>", "has no title"),
    ("start=", "begin=", "has no start"),
    ("2130", "1900", "doesn't stop after it starts"),
    ("2130", "2190", `has "20270518219000 +0000" for a time like 20270518193000 -0400`),
    ("east/3", "east 3", `has "east 3" for a game like east/5`),
    (
      "</title>",
      `</title><episode-num system="playoff-game">west/1</episode-num>`,
      "has two playoff episode numbers",
    ),
  ]

  for (from, to, message) in problems {
    expect problem_with(valid.replace(from, to)) == "programme 1 {message}"
  }
}

test "a written guide keeps all that its listings held" {
  details = `<desc lang="fr">Café &lt;3&#13;</desc><icon src="news.png" />`
  regular = read(tv([
    `<channel id="one"><display-name>One</display-name></channel>`,
    programme("one", "1800", "News", details),
    programme("one", "1900", "Quiz"),
  ]))

  games = read(tv([`<channel id="one"/><channel id="two"/>`, game("one", "1900-2100", "east/3")]))
  listings = [regular.listings[0], retitled(games.listings[0].on("two"), is_possible: true)]
  expect write(listings, [regular.listings[1]], regular, games).utf8_lossy().lines() == [
    `<?xml version="1.0" encoding="UTF-8"?>`,
    `<!DOCTYPE tv SYSTEM "xmltv.dtd">`,
    "<tv>",
    `  <channel id="one"><display-name>One</display-name></channel>`,
    `  <channel id="two" />`,
    `  <programme start="20270518180000 +0000" channel="one" stop="20270518190000 +0000">`
      + "<title>News</title>{details}</programme>",
    "  " + game("two", "1900-2100", "east/3").replace("</title>", " (if necessary)</title>"),
    `  <?playoff-displaced start="20270518190000 +0000" channel="one" title="Quiz"?>`,
    "</tv>",
  ]
}

test "an odd title survives being marked and written" {
  title = each(
    "",
    " a&#13;b ",
    "a\u{a0}(if necessary)",
    "(if necessary)",
    "(if necessary)&#10;\u{a0}&#9;a",
    "a <b>bold</b> one",
    "ééééééééx",
  )
  games = read(tv([game("one", "1900-2100", "east/3").replace("Game east/3", title)]))
  listing = retitled(games.listings[0], is_possible: each(true, false))
  expect read(write([listing], [], read("<tv/>"), games)).listings == [listing]
}

test "a displaced program is read back, whatever its title, and isn't listed" {
  title =
    each("", "Who?&gt;", "a -- b", `"Q" &amp; 'A'`, "a&#13;&#10;&#9; b", "a <b>bold</b> one", "é")
  regular = read(tv([programme("one", "1800", title, "<title>Second</title>")]))
  guide = read(write([], regular.listings, regular, read("<tv/>")))
  expect guide.listings.is_empty() and guide.displaced.keys() == [regular.listings[0].program_id()]
}

test "a damaged record of a displaced program is refused, and other instructions are ignored" {
  expect problem_with(
    each(
      `<tv><?playoff-displaced title="Quiz"?></tv>`,
      "<tv><?playoff-displaced?></tv>",
      "<tv><?playoff-displaced <?></tv>",
    )
  ).ends_with("needs a start, a channel and a title")
  expect problem_with(`<tv><?playoff-displaced start="soon" channel="one" title="Quiz"?></tv>`)
    .starts_with(`displaced programme 1 has "soon"`)

  file = read(`<?xml-stylesheet href="tv.css"?>` + tv([programme("one", "1800", "Ne<?page 2?>ws")]))
  expect file.listings[0].title() == "News" and file.displaced.is_empty()
}

test "a part or a filler is read back as one, and a regular program with its title isn't" {
  title = each("Film (cut short)", "Who?&gt;", `"Q" &amp; 'A'`, "a&#13;&#10;&#9; b", "a <b>b</b>")
  regular = read(tv([
    programme("one", "1800-1900", title),
    programme("one", "1900-2000", title),
    programme("two", "1800-1900", title),
  ]))

  var listings = copy regular.listings
  listings[0].patch = each(Patch.all)
  expect read(write(listings, [], regular, read("<tv/>"))).listings == listings
}

test "a damaged record of a part or a filler is refused" {
  valid = `<tv><?playoff-patch start="2027" channel="one" title="Extra" kind="filler"?></tv>`
  expect problem_with(valid) == "accepted"
  expect problem_with(valid.replace("title", "name")).ends_with("a channel and a title")
  expect problem_with(valid.replace("2027", "soon")).starts_with(`part or filler 1 has "soon"`)
  expect problem_with(valid.replace("kind", "sort"))
    == `part or filler 1 has "" for a kind like filler`
}

test "a guide that differs from the plan is never returned" {
  games = read(tv([game("one", "1900-2100", "east/3")]))
  right = game("one", "1900-2100", "east/3")
  wrong = each(
    "",
    right + right,
    game("one", "1900-2059", "east/3"),
    game("one", "1901-2100", "east/3"),
    game("two", "1900-2100", "east/3"),
    right.replace("</title>", " (if necessary)</title>"),
    right.replace("playoff-game", "playoff-pregame"),
  )

  ElementTree.merge.answer_next(tv([wrong]).into_bytes())
  sim.allow_panics(1)
  expect tasks.isolated(() => write(games.listings, [], games, games)) fails tasks.StopReport { .. }
}

test "a guide that has lost its record of a displaced program is never returned" {
  regular = read(tv([programme("one", "1800", "News")]))
  ElementTree.merge.answer_next(tv([]).into_bytes())
  sim.allow_panics(1)
  expect tasks.isolated(
    () => write([], regular.listings, regular, regular)
  ) fails tasks.StopReport { .. }
}

test "a guide that has lost its record of a part is never returned" {
  regular = read(tv([programme("one", "1800-1900", "News")]))
  part = Listing { ..regular.listings[0], patch: :cut_short }
  ElementTree.merge.answer_next(regular.source)
  sim.allow_panics(1)
  expect tasks.isolated(() => write([part], [], regular, regular)) fails tasks.StopReport { .. }
}
