// A request as it was saved while the made-up customers were the only ones.
import json { Json }
import ./calendar { FormDate }
import ./customers { Billing, Customer }
import ./made_up
import ./money { Percent, Price }
import ./names { Feature, OldPlan }
import ./proposal {
  Audience, Exception, GuaranteePolicy, Months, Move, Plan, Proposal, Schedule, Seats, Timing,
}
import ./record { Signature }

pub data RequestV1 {
  customers: List<CustomerV1>,
  proposal: ProposalV1,
  signature: Signature? = none,
}

pub RequestV1 is Json

pub type OldPlanV1 = solo | classic | classic_plus
pub type FeatureV1 = guests | api | custom_domain | single_sign_on | audit_log | phone_support

pub data CustomerV1 {
  id: Int,
  name: Text,
  plan: OldPlanV1,
  price: Price,
  seats: Int,
  features: List<FeatureV1>,
  billing: Billing,
  renews_on: FormDate,
  guaranteed_through: FormDate? = none,
}

pub data ProposalV1 {
  retiring: List<OldPlanV1> = [],
  explanation: Text = "",
  schedule: Schedule,
  plans: List<PlanV1> = [],
  moves: List<MoveV1> = [],
  exceptions: Map<Int, Exception> = Map(),
}

pub data PlanV1 {
  id: Int,
  name: Text = "",
  price: Price = 0,
  seat_limit: Seats? = none,
  features: List<FeatureV1> = [],
}

pub data MoveV1 {
  id: Int,
  audience: AudienceV1 = AudienceV1 {},
  plan_id: Int? = none,
  timing: Timing = :at_renewal,
  guarantees: GuaranteePolicy = :hold,
  discount: Percent = 0,
  discount_months: Months = 3,
}

pub data AudienceV1 {
  plan: OldPlanV1? = none,
  billing: Billing? = none,
  min_seats: Seats? = none,
  max_seats: Seats? = none,
  uses_any: List<FeatureV1> = [],
  uses_none: List<FeatureV1> = [],
}

pub fn CustomerV1.upgraded(self) -> Customer {
  Customer {
    account: made_up.account(@id),
    name: @name,
    plan: plan_for(@plan),
    price: @price,
    seats: @seats,
    features: @features.map(it => feature_for(it)),
    billing: @billing,
    renews_on: @renews_on,
    guaranteed_through: @guaranteed_through,
  }
}

pub fn ProposalV1.upgraded(self) -> Proposal {
  Proposal {
    retiring: @retiring.map(it => plan_for(it)),
    explanation: @explanation,
    schedule: @schedule,
    plans: @plans.map(plan => plan.upgraded()),
    moves: @moves.map(move => move.upgraded()),
    exceptions: Map.of(@exceptions.map((id, it) => (made_up.account(id), it)), entry => entry),
  }
}

fn PlanV1.upgraded(self) -> Plan {
  Plan {
    id: @id,
    name: @name,
    price: @price,
    seat_limit: @seat_limit,
    features: @features.map(it => feature_for(it)),
  }
}

fn MoveV1.upgraded(self) -> Move {
  Move {
    id: @id,
    audience: Audience {
      plan: @audience.plan.map(it => plan_for(it)),
      billing: @audience.billing,
      min_seats: @audience.min_seats,
      max_seats: @audience.max_seats,
      uses_any: @audience.uses_any.map(it => feature_for(it)),
      uses_none: @audience.uses_none.map(it => feature_for(it)),
    },
    plan_id: @plan_id,
    timing: @timing,
    guarantees: @guarantees,
    discount: @discount,
    discount_months: @discount_months,
  }
}

table plan_for(plan: OldPlanV1) -> OldPlan {
  :solo         => made_up.solo
  :classic      => made_up.classic
  :classic_plus => made_up.classic_plus
}

table feature_for(feature: FeatureV1) -> Feature {
  :guests         => made_up.guests
  :api            => made_up.api
  :custom_domain  => made_up.custom_domain
  :single_sign_on => made_up.single_sign_on
  :audit_log      => made_up.audit_log
  :phone_support  => made_up.phone_support
}
