// The setups that one claim asks for: those on one of the tester's phones, with every option that
// the claim named.
import ./setups { Choice, Combination, Setup }

pub data Scope { phones: List<u8>, named: Combination = setups.no_options }

pub spec fn fits(scope: Scope, setup: Setup) -> Bool {
  scope.phones.has(setup.phone) and setups.matches(setup, scope.named)
}

pub fn Scope.has_choice(self, choice: Choice) -> Bool {
  (@named.get(choice.setting) else choice.option) == choice.option
    and (choice.setting != :phone or @phones.has(choice.option))
}
