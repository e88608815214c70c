// The setups that one claim asks for: those on one of the tester's phones, with every option that
// the claim named.
import ./setups { Choice, Combination, Setting, Setup }

pub data Scope { phones: List<u8>, named: Combination = setups.no_options }

pub spec fn fits(scope: Scope, setup: Setup) -> Bool {
  scope.phones.has(setup.phone) and setups.matches(setup, scope.named)
}

pub fn Scope.has_choice(self, choice: Choice) -> Bool {
  (@named.get(choice.setting) else choice.option) == choice.option
    and (choice.setting != :phone or @phones.has(choice.option))
}

pub fn Scope.has_setup(self, setup: Setup) -> Bool {
  claim result == fits(self, setup)

  Setting.all.all(setting => @has_choice(setups.choice_in(setup, setting)))
}
