// The plans that the scenes share. A scene writes out what's different about its own, as in
// `SamplePlan { ..tiny, languages: ["en", "ja"] }`.
import json

// What a lead sends to create or revise a plan.
pub data SamplePlan {
  name: Text,
  phones: List<Text>,
  languages: List<Text>,
  graphics: List<Text>,
  networks: List<Text>,
  accounts: List<Text>,
  forbidden: List<Text>? = none,  // Each pair is JSON. With none, the field is left out.
}

// Writes every field but `forbidden`.
pub fn SamplePlan.name_and_options(self) -> json.Writer {
  options = json.object()
    .put("phone", @phones)
    .put("language", @languages)
    .put("graphics", @graphics)
    .put("network", @networks)
    .put("account", @accounts)
  json.object().put("name", @name).object("options", options)
}

pub fn SamplePlan.body(self) -> Text {
  pairs = @forbidden else return @name_and_options().finish()
  @name_and_options().raw_list("forbidden", pairs).finish()
}

pub const pixel_on_high = `{"phone":"Pixel","graphics":"high"}`
pub const japanese_guest = `{"language":"ja","account":"guest"}`

// It has 57 pairs.
pub const launch = SamplePlan {
  name: "Launch",
  phones: ["Pixel", "Galaxy", "iPhone"],
  languages: ["en", "de", "ja"],
  graphics: ["low", "high"],
  networks: ["wifi", "3g"],
  accounts: ["guest", "paid"],
  forbidden: [pixel_on_high, japanese_guest],
}

// It has one setup, and so 10 pairs.
pub const tiny = SamplePlan {
  name: "Tiny",
  phones: ["Pixel"],
  languages: ["en"],
  graphics: ["low"],
  networks: ["wifi"],
  accounts: ["guest"],
}

// It has 14 pairs.
pub const two_languages = SamplePlan { ..tiny, languages: ["en", "de"] }

// It has 19 pairs.
pub const two_languages_and_networks = SamplePlan { ..two_languages, networks: ["wifi", "5g"] }

// It has 25 pairs.
pub const two_of_each = SamplePlan {
  ..tiny,
  phones: ["Pixel", "Galaxy"],
  languages: ["en", "de"],
  networks: ["wifi", "5g"],
}
