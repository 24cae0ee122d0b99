// The customers that a request is tried on, with the plans and features that the form offers.
import json { Json }
import time { Date }
import ./customers { Customer }
import ./names { Feature, OldPlan, distinct }

pub data Source { file_name: Text, loaded_on: Date }

pub type Roster {
  pub readonly customers: List<Customer>,
  pub readonly plans: List<OldPlan>,
  pub readonly features: List<Feature>,
  pub readonly source: Source? = none,  // The made-up customers have none.
}

pub Roster is Json

// Plans and features are spelled and ordered as they first appear, and each customer's are made to
// match. That's what lets those who lose the same features share a notice.
pub fn Roster.new(
  customers: [Customer],
  source: Source? = none,
  first_plans: [OldPlan] = [],
  first_features: [Feature] = [],
) -> Roster {
  // Everyone is there, in their order, and only spelling has changed.
  claim result.customers.size == customers.size and result.source == source
  claim every i, customer in customers { result.customers[i].has_same_facts(customer) }

  // The form offers every plan and feature that a customer has.
  claim every customer in customers {
    customer.plan.is_in(result.plans)
      and every feature in customer.features { feature.is_in(result.features) }
  }

  plans = distinct(first_plans + customers.map(customer => customer.plan))
  features = distinct(first_features + customers.flat_map(customer => customer.features))
  respelled = customers.map(customer => Customer {
    ..customer,
    plan: customer.plan.as_in(plans),
    features: features.filter(feature => feature.is_in(customer.features)),
  })

  Roster { customers: respelled, plans, features, source }
}

pub fn Roster.accounts(self) -> Set<Text> { Set.of(@customers.map(customer => customer.account)) }

// Two accounts may share a name, so a loaded customer's is always shown with it.
pub fn Roster.title(self, name: Str, account: Str) -> Text {
  claim result.contains(name) and (@source is none or result.contains(account))

  if @source is none { name } else { "{name} ({account})" }
}

pub fn Roster.title_of(self, customer: Customer) -> Text { @title(customer.name, customer.account) }

// What the form already names stays on offer there, even if no customer has it.
pub fn Roster.plans_with(self, named: [OldPlan]) -> List<OldPlan> {
  claim every plan in named { plan.is_in(result) }

  distinct(@plans + named)
}

pub fn Roster.features_with(self, named: [Feature]) -> List<Feature> {
  claim every feature in named { feature.is_in(result) }

  distinct(@features + named)
}

pub fn Roster.spell(self, features: [Feature]) -> List<Feature> {
  features.map(feature => feature.as_in(@features))
}
