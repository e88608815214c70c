// Requests and replies name options, and the rest of the program numbers them. This module
// translates, and refuses the names that make no sense.
import error
import json { Json }
import unicode
import server/http
import ./search
import ./setups { Choice, Combination, Pair, PerSetting, Setting, Setup }
import ./spaces { OptionNames, Space }

// A combination, as in {"phone": "Pixel", "network": "3g"}. In a forbidden pair, a null is the same
// as leaving its setting out.
pub type Named = PerSetting<Text?>

// The same, as a tester names it in a claim's query or a report's `played`. There a null, or a
// blank as in `?phone=`, is refused, and doesn't mean any option or an unchanged one. The library
// only takes that choice on the record that declares the fields, so this can't be made from
// `Named`.
pub data StrictNamed {
  phone: Text?,
  language: Text?,
  graphics: Text?,
  network: Text?,
  account: Text?,
}

pub StrictNamed is Json { null_is_none = false }
pub StrictNamed is http.Query { null_is_none = false }

pub fn StrictNamed.named(self) -> Named {
  StrictNamed { phone, language, graphics, network, account } = self
  Named { phone, language, graphics, network, account }
}

fn invalid(field: Str, take reason: error.Sentence) -> error.Error {
  error.with_field(error.bad_request(reason), field)
}

// Names that only differ in case or spacing count as the same, since a tester couldn't tell which
// of them to use.
fn key_of(name: Str) -> Text {
  var unspaced = ""
  for char in name.chars {
    if not "{char}".is_blank() { unspaced.push_char(char) }
  }

  unicode.name_key(unspaced)
}

// A saved option can't be removed, so if it repeats another, the plan can still be revised.
fn check_options(options: OptionNames, saved: OptionNames) {
  for setting in Setting.all {
    names = options.get(setting)
    field = "options.{setting.name}"
    if not (1 <= names.size <= setting.max_options) {
      fail invalid(field, "must have 1 to {setting.max_options} options")
    }

    var keys = Set<Text>()
    for at, name in names {
      is_repeat = not keys.add(key_of(name))
      if is_repeat and saved.get(setting).get(at) != name {
        fail invalid(field, "lists an option twice")
      }
    }
  }
}

fn read_choice(options: OptionNames, setting: Setting, name: Str, field: Str) -> Choice {
  position = options.get(setting).find_where(listed => listed == name)
    else fail invalid(field, "isn't one of the plan's options")
  Choice { setting, option: u8(position) }
}

fn read_pair(options: OptionNames, named: Named, field: Str) -> Pair {
  var choices = List<Choice>()
  for setting in Setting.all {
    name = named.get(setting) else continue
    choices.push(read_choice(options, setting, name, "{field}.{setting.name}"))
  }

  [first, second] = choices else fail invalid(field, "must name exactly two settings")
  Pair { first, second }
}

// A space that has just been searched. The claim isn't on Space itself, which would then be
// searched again whenever it's read from the disk.
pub type Searched { value: Space }
  claim search.is_searched(@value)

pub fn Searched.space(self) -> Space {
  claim search.is_searched(result)

  @value
}

const none_saved = Space { names: setups.per_setting(_ => List<spaces.Name>()), forbidden: Set() }

// For a revision, `saved` is the space that the plan already has. Its forbidden pairs are kept
// unless there's a list to replace them.
pub fn read_space(
  options: OptionNames,
  forbidden: List<Named>?,
  saved: Space = none_saved,
) -> Searched {
  check_options(options, saved.names)
  var space = Space { names: options, forbidden: Set() }
  if forbidden is some(listed) {
    for i, named in listed {
      space.forbidden.add(read_pair(options, named, "forbidden[{i}]"))
    }
  } else if space.keeps_options_of(saved) {
    // Pairs refer to options by position. A space that moves an option is refused when it's saved.
    space.forbidden = saved.forbidden
  }

  space.implied = search.implied_pairs(space)
  if space.forbidden.size + space.implied.size == space.pairs().size {
    fail invalid("forbidden", "leaves no setup to test")
  }

  Searched { value: space }
}

pub fn of_combination(space: Space, combination: Combination) -> Named {
  setups.per_setting(setting => some(space.names.get(setting)[try combination.get(setting)]))
}

pub fn of_pair(space: Space, pair: Pair) -> Named { of_combination(space, pair.as_combination()) }

// A refusal gives the setting as its field, after `prefix`.
pub fn read_combination(space: Space, named: Named, prefix: Str = "") -> Combination {
  claim if succeeds {
    every setting: Setting {
      match result.get(setting) {
        some(option) =>
          space.names.get(setting).get(option) is some(name) and named.get(setting) == name
        none => named.get(setting) is none
      }
    }
  }

  setups.per_setting(setting => {
    name = try named.get(setting)
    some(read_choice(space.names, setting, name, "{prefix}{setting.name}").option)
  })
}

fn read_phone(space: Space, name: Str, field: Str) -> u8 {
  read_choice(space.names, :phone, name, field).option
}

// The result is in the plan's order, and has each phone once.
pub fn read_phones(space: Space, phones: [Text]) -> List<u8> {
  var found = List<u8>()
  for i, name in phones { found.push_unique(read_phone(space, name, "phones[{i}]")) }
  found.sorted()
}

pub fn of_phones(space: Space, phones: [u8]) -> List<Text> {
  phones.map(phone => space.names.phone[phone])
}

pub fn of_setup(space: Space, setup: Setup) -> Named { of_combination(space, setups.whole(setup)) }
