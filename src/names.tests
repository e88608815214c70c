// A name is generated as its letters and the way that each is typed, so the right answer is known
// without looking at any text.

table Letter | lower: Str | upper: Str {
  e          | "e"        | "E"
  e_acute    | "é"        | "E\u{301}"
  ya         | "я"        | "Я"
  plus       | "+"        | "+"
}

table Gap     | typed: Str {
  nothing     | ""
  space       | " "
  two_spaces  | "  "
  tab         | "\t"
  line_break  | "\n"
  no_break    | "\u{a0}"
  ideographic | "\u{3000}"
  zero_width  | "\u{200b}"
}

data Style { before: Gap, is_upper: Bool, after: Gap }

fn typed(letters: [Letter; 3], styles: [Style; 3]) -> Text {
  var name = ""
  for at, letter in letters {
    Style { before, is_upper, after } = styles[at]
    name.add("{before.typed}{if is_upper { letter.upper } else { letter.lower }}{after.typed}")
  }

  name
}

// Gives one setting these options, and the others one each.
fn listing(setting: Setting, listed: [Text]) -> OptionNames {
  setups.per_setting(other => if other == setting {
    listed.map(name => spaces.Name(name))
  } else {
    [spaces.Name("any")]
  })
}

fn is_accepted(options: OptionNames) -> Bool {
  _ = read_space(options, []) catch _ { return false }
  true
}

test "two options are accepted exactly when their letters differ, however they're typed" (
  setting: Setting,
  letters: [Letter; 3],
  other_letters: [Letter; 3],
  style: [Style; 3],
  other_style: [Style; 3],
) {
  for second in [letters, other_letters] {
    options = listing(setting, [typed(letters, style), "between", typed(second, other_style)])
    expect is_accepted(options) == (second != letters)
  }
}

test "a plan that was saved with one option twice can be revised, but not to repeat it again" {
  twice: List<Text> = ["Pixel 8", "Pixel8"]
  saved = Space { names: listing(:phone, twice), forbidden: Set() }
  revised = listing(:phone, twice + ["Galaxy"])
  expect read_space(revised, [], saved).space().names == revised
  expect read_space(
    listing(:phone, twice + [each("Pixel  8", "Pixel8")]),
    [],
    saved,
  ) fails error.Error { status: 400, .. }
}
