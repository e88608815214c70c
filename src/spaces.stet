// A plan's space of setups: the options that the lead has listed.
import ./setups { PerSetting, Setting }

pub type Name = Text
  where 1 <= it.char_count() <= 80 and not it.is_blank(),
    "must have 1 to 80 characters, and not be blank"

pub type OptionNames = PerSetting<List<Name>>

pub data Space { names: OptionNames }
