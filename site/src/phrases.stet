// How the page puts a case into words. What customers are told is in rules/wording.stet.
import ./rules/calendar { long_date }
import ./rules/letter_names { LetterName }
import ./rules/names { Feature }
import ./rules/proposal { Audience, Exception, Move, Plan, Proposal, Schedule }
import ./rules/review { Case, Fault }
import ./rules/roster { Roster, Source }

pub table Standing | label: Str        | tone: Literal {
  blocked          | "Needs a fix"     | "danger"
  losing           | "Loses a feature" | "warning"
  ready            | "Ready"           | "success"
  exempt           | "Exempt"          | "neutral"
}

pub fn standing_of(case: Case, schedule: Schedule) -> Standing {
  if not case.faults(schedule).is_empty() { return :blocked }
  :moved(migration) = case.outcome else return :exempt
  if migration.loses_a_feature() { :losing } else { :ready }
}

// Where a case ends up, in the diagram and in the table of customers.
pub type Destination = plan(Plan) | exempt | contested | stranded

pub fn destination_of(case: Case) -> Destination {
  match case.outcome {
    :moved(migration) => :plan(migration.plan)
    :exempt(_) => :exempt
    :contested(_) => :contested
    :stranded(_) => :stranded
  }
}

pub fn Destination.label(self) -> Text {
  match self {
    :plan(plan) => plan.title()
    :exempt => Standing.exempt.label
    :contested => Fault.contested.label
    :stranded => Fault.stranded.label
  }
}

pub fn headline(proposal: Proposal, roster: Roster) -> Text {
  if proposal.retiring.is_empty() { return "Retire a plan" }
  retiring = roster.plans_with(proposal.retiring).filter(plan => plan.is_in(proposal.retiring))
  "Retire {in_series(retiring.map(plan => plan.label), "and")}"
}

pub fn describe_source(source: Source) -> Text {
  "The customers were loaded from {source.file_name} on {long_date(source.loaded_on)}."
}

pub fn describe_name(name: LetterName) -> Text {
  claim result.contains(name.original.label) and result.contains(name.words)

  "The {name.kind.name} {name.original.label} is called “{name.words}”."
}

// What follows a customer's name.
pub fn describe_exception(exception: Exception) -> Text {
  match exception {
    :exempt(reason) => "is exempt: {reason}"
    :assign(move_id) => "always uses Move {move_id}."
  }
}

pub fn describe_audience(audience: Audience, roster: Roster) -> Text {
  var conditions = List<Text>()
  if audience.plan is some(plan) { conditions.push("on {plan.as_in(roster.plans)}") }
  if audience.billing is some(billing) { conditions.push("billed {billing.name}") }
  match (audience.min_seats, audience.max_seats) {
    (some(least), some(most)) => conditions.push("with {least} to {seats(most)}")
    (some(least), none) => conditions.push("with {seats(least)} or more")
    (none, some(most)) => conditions.push("with up to {seats(most)}")
    (none, none) => {}
  }

  if not audience.uses_any.is_empty() {
    conditions.push("using {name_features(roster.spell(audience.uses_any), "or")}")
  }

  if not audience.uses_none.is_empty() {
    conditions.push("not using {name_features(roster.spell(audience.uses_none), "or")}")
  }

  if conditions.is_empty() {
    "Every affected customer"
  } else {
    "Customers {conditions.join(", ")}"
  }
}

pub fn describe_terms(move: Move) -> Text {
  guarantees = match move.guarantees {
    :hold => "holds guaranteed prices"
    :wait => "waits for guarantees"
    :ignore => "ignores guarantees"
  }

  terms = "{move.timing.label} · {guarantees}"
  if move.discount == 0 { return terms }
  "{terms} · {move.discount}% off for {move.discount_months.with_noun("month", "months")}"
}

pub fn seats(count: Int) -> Text { count.with_noun("seat", "seats") }

pub fn name_features(features: [Feature], conjunction: Str) -> Text {
  in_series(features.map(feature => "{feature.label}"), conjunction)
}

// Joins words as in "a, b and c".
pub fn in_series(words: [Text], conjunction: Str) -> Text {
  if words.size < 2 { return words.join("") }
  last = words.size - 1
  "{words[..last].join(", ")} {conjunction} {words[last]}"
}

expect in_series(["a"], "or") == "a"
expect in_series(["a", "b", "c"], "or") == "a, b or c"
