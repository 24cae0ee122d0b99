// The plans, features and accounts of the made-up customers.
import ./names { Feature, Name, OldPlan }
import ./customers { Customer }
import ./roster { Roster }

pub const solo = Name("Solo")
pub const classic = Name("Classic")
pub const classic_plus = Name("Classic Plus")
pub const old_plans: List<OldPlan> = [solo, classic, classic_plus]

pub const guests = Name("Guest access")
pub const api = Name("API access")
pub const custom_domain = Name("Custom domain")
pub const single_sign_on = Name("Single sign-on")
pub const audit_log = Name("Audit log")
pub const phone_support = Name("Phone support")

pub const all_features: List<Feature> = [
  guests,
  api,
  custom_domain,
  single_sign_on,
  audit_log,
  phone_support,
]

pub fn account(number: Int) -> Text { "SAMPLE-{number}" }

pub fn roster_of(customers: [Customer]) -> Roster {
  Roster(customers, first_plans: old_plans, first_features: all_features)
}
