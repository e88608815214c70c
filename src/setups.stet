// The words that the other modules share: settings, and a value for each of them.
import json { Json }

// The limits are far above what a studio needs, and bound the work of a search.
pub table Setting | max_options: Size {
  phone           | 256
  language        | 64
  graphics        | 16
  network         | 16
  account         | 16
}

pub data PerSetting<T> { phone: T, language: T, graphics: T, network: T, account: T }
pub PerSetting<T: Json> is Json

pub fn per_setting<T, E>(value_for: fn(Setting) -> T fails E) -> PerSetting<T> fails E {
  PerSetting {
    phone: value_for(:phone),
    language: value_for(:language),
    graphics: value_for(:graphics),
    network: value_for(:network),
    account: value_for(:account),
  }
}

pub fn PerSetting.get(self, setting: Setting) -> read T {
  match setting {
    :phone => @phone
    :language => @language
    :graphics => @graphics
    :network => @network
    :account => @account
  }
}
