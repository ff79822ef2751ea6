import random

// Here `_` stands for a no-break space.
test "a certain game loses each mark, and a possible one keeps its title" {
  (listed, wanted) = each(
    ("Game 3 (if necessary): A at B", "Game 3: A at B"),
    ("(IF NECESSARY) _ Game 3", "Game 3"),
    ("Game_3_ (if_necessary)_", "Game_3"),
    ("A (if necessary)  B (If_Necessary)_C", "A  B_C"),
    ("A (if (if necessary) necessary) B", "A B"),
    ("(if necessary)\n\tVoilà\n\t(if necessary)", "Voilà"),
    ("(if necessary)", ""),
  )

  title = listed.replace("_", "\u{a0}")
  expect title_for(title, is_possible: false) == wanted.replace("_", "\u{a0}")
  expect title_for(title, is_possible: true) == title
}

test "a title with no mark keeps even the spaces at its ends" {
  title = each("\u{a0}Game\u{a0}", "if necessary", "(if  necessary)", "(ifnecessary)")
  expect title_for(title, is_possible: false) == title
    and title_for(title, is_possible: true) == "{title} (if necessary)"
}

// Where the first mark starts, in characters.
fn first_mark(title: Str) -> Int? {
  (before, after) = title.replace("\u{a0}", " ").lower_ascii().cut_text("(if necessary)")
  after.map(_ => before.char_count())
}

fn is_gap(char: Char?) -> Bool { char == ' ' or char == '\u{a0}' }

test "however marks are nested and spaced, that's the same as taking them off one by one" {
  var rng = random.new(each(0..500)), listed = ""
  for _ in 0..6 {
    pieces = ["(if necessary)", "(IF\u{a0}Necessary)", " ", "\u{a0}", "à"]
    at = [0, listed.size, listed.first_chars(rng.below(listed.size + 1)).size][rng.below(3)]
    listed.insert(at, pieces[rng.below(pieces.size)])
  }

  var wanted = copy listed
  while first_mark(wanted) is some(at) {
    var before = wanted.first_chars(at)
    while is_gap(before.char_list().last()) { _ = before.next_back() }
    wanted = before + wanted[wanted.first_chars(at + "(if necessary)".char_count()).size..]
  }

  var rest = wanted[..]
  if wanted != listed {
    while is_gap(rest.char_list().last()) { _ = rest.next_back() }
    while is_gap(rest.char_list().first()) { _ = rest.next_char() }
  }

  expect title_for(listed, is_possible: false) == rest
}
