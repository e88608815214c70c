// Reads the names in a request, and refuses those that make no sense.
import error
import unicode
import ./setups { Setting }
import ./spaces { OptionNames }

fn invalid(field: Str, take reason: error.Sentence) -> error.Error {
  error.with_field(error.bad_request(reason), field)
}

// Names that only differ in case or spacing count as the same, since a tester couldn't tell which
// of them to use.
pub fn check_options(options: OptionNames) {
  for setting in Setting.all {
    names = options.get(setting)
    field = "options.{setting.name}"
    if not (1 <= names.size <= setting.max_options) {
      fail invalid(field, "must have 1 to {setting.max_options} options")
    }

    if Set.of(names.map(name => unicode.name_key(name))).size < names.size {
      fail invalid(field, "lists an option twice")
    }
  }
}
