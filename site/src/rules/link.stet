// What a link opens, given the value of `traffic` in its address.
import ./custom { Custom }
import ./scenario { Scenario }

// `unknown` is a value that names no traffic, which the page has to own up to.
pub data Link { scenario: Scenario, unknown: Text? = none }

spec fn is_name_of(value: Str, scenario: Scenario) -> Bool {
  match scenario {
    :morning => value.lower_ascii() == "morning"
    :club => value.lower_ascii() == "club"
    :night => value.lower_ascii() == "night"
    :dealt(deal) => value.to_int() == some(deal)
    :custom(custom) => Custom.from_word(value) == custom
  }
}

pub fn Link.new(value: Str) -> Link {
  // Nobody gets traffic that they didn't ask for without being told.
  claim value.is_empty() or is_name_of(value, result.scenario) or result.unknown == value

  claim every scenario: Scenario {
    if is_name_of(value, scenario) { result.scenario == scenario and result.unknown is none }
  }

  claim is_name_of(value, result.scenario) or result.scenario == :morning
  claim if value.is_empty() { result.unknown is none }

  if Scenario.from_word(value) is some(scenario) { return Link { scenario } }
  Link { scenario: :morning, unknown: if value.is_empty() { none } else { value } }
}
