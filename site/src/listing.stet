// The approved record's three lists: its dated migrations, its exemptions and its names in letters.
import fields
import time { Date }
import ./rules/customers { Customer }
import ./rules/letter_names { Kind, LetterName }
import ./rules/migration { Migration }
import ./rules/money { Usd }
import ./rules/notices { Notice }
import ./rules/record { Record, has_notice_run, may_charge }

pub data Line {
  moves_on: Date,
  account: Text,
  customer: Text,
  old_plan: Text,
  new_plan: Text,
  old_price: Usd,
  discounted_price: Usd?,
  discount_from: Date?,
  new_price: Usd,
  new_price_from: Date,
  loses: Text,
  notice: Int,
}

pub Line is fields.Fields

pub data Exemption { customer: Customer, reason: Text }

pub fn exemption_list(record: Record) -> List<Exemption> {
  claim every exemption in result {
    record.proposal.exceptions.get(exemption.customer.account) is some(:exempt(reason))
      and reason == exemption.reason
  }

  // These and the migration list account for every affected customer exactly once.
  spec affected = record.roster.customers.filter(it => record.proposal.affects(it))
  claim is_permutation(
    migration_list(record).map(line => line.account) + result.map(it => it.customer.account),
    affected.map(customer => customer.account),
  )

  var exemptions = List<Exemption>()
  for i, case in record.cases {
    invariant every account: Text {
      record.cases[..i]
            .filter_map(it => it.migration())
            .map(it => it.customer.account)
            .count_of(account)
          + exemptions.map(it => it.customer.account).count_of(account)
        == record.cases[..i].map(it => it.customer).map(it => it.account).count_of(account)
    }

    :exempt(reason) = case.outcome else continue
    exemptions.push(Exemption { customer: case.customer, reason })
  }

  exemptions
}

pub fn migration_list(record: Record) -> List<Line> {
  // Everyone who moves has one line, in date order.
  spec movers = record.cases.filter_map(case => case.migration())
  claim is_permutation(result.map(line => line.account), movers.map(it => it.customer.account))
  claim every i in 1..result.size { result[i - 1].moves_on <= result[i].moves_on }

  // It has their own plans, prices, dates and losses, and the number of the notice that they get.
  claim every line in result { is_from_notice(line, record.notices) }

  // Billing from the list, as it's written, wrongs nobody.
  claim every line in result { wrongs_nobody(line, record) }

  var lines = List<Line>()
  for i, notice in record.notices {
    invariant lines.map(line => line.account)
      == record.notices[..i].flat_map(it => it.recipients).map(it => it.customer.account)
    invariant every line in lines { is_from_notice(line, record.notices) }

    spec earlier = record.notices[..i].flat_map(it => it.recipients)
    for j, migration in notice.recipients {
      invariant lines.map(line => line.account)
        == (earlier + notice.recipients[..j]).map(it => it.customer.account)

      lines.push(line_for(migration, i + 1))
    }
  }

  // Lines with the same date keep the customers' order.
  var places = Map<Text, Int>()
  for place, case in record.cases {
    invariant every done in record.cases[..place] { places.has(done.customer.account) }

    places[case.customer.account] = place
  }

  sorted = lines.sorted_by(line => {
    (line.moves_on, places.get(line.account) else panic("each line is for one of the cases"))
  })

  // The notices hold just those who move, so the record's claims carry over to each line.
  spec told = record.notices.flat_map(it => it.recipients)
  proof permutation_map(told, movers, it => it.customer.account)
  prove every line in sorted { wrongs_nobody(line, record) } by {
    is_fair_if_from_notice(line, record)
  }

  sorted
}

spec fn is_from_notice(line: Line, notices: [Notice]) -> Bool {
  1 <= line.notice <= notices.size
    and any migration in notices[line.notice - 1].recipients { is_line_for(line, migration) }
}

spec fn is_line_for(line: Line, migration: Migration) -> Bool {
  customer = migration.customer
  (line.account, line.customer, line.old_plan)
      == (customer.account, customer.name, customer.plan.label)
    and (line.new_plan, line.moves_on) == (migration.plan.name, migration.moves_on)
    and every feature in customer.features {
      feature.is_in(migration.plan.features) or line.loses.contains(feature.label)
    }
    and every day: Date { listed_price(line, day) == migration.price_on(day) }
}

// What someone who had only the line would charge on that day.
spec fn listed_price(line: Line, day: Date) -> Usd {
  if day >= line.new_price_from { return line.new_price }
  if line.discount_from is some(from) and line.discounted_price is some(price) and day >= from {
    return price
  }

  line.old_price
}

spec fn wrongs_nobody(line: Line, record: Record) -> Bool {
  schedule = record.proposal.schedule
  any customer in record.roster.customers {
    customer.account == line.account
      and has_notice_run(schedule, line.moves_on)
      and every day: Date { may_charge(customer, listed_price(line, day), day, schedule) }
  }
}

proof fn is_fair_if_from_notice(line: Line, record: Record) {
  require is_from_notice(line, record.notices)
  claim wrongs_nobody(line, record)
  claim any case in record.cases { case.customer.account == line.account }

  recipients = record.notices[line.notice - 1].recipients
  if recipients.first_where(it => is_line_for(line, it)) is some(migration) {
    prove record.notices.flat_map(it => it.recipients).has(migration)
    prove any case in record.cases { case.outcome == :moved(migration) }
    prove record.cases.map(case => case.customer).has(migration.customer)
    prove record.roster.customers.has(migration.customer)
  }
}

fn line_for(migration: Migration, notice: Int) -> Line {
  claim is_line_for(result, migration) and result.notice == notice

  Line {
    moves_on: migration.moves_on,
    account: migration.customer.account,
    customer: migration.customer.name,
    old_plan: migration.customer.plan.label,
    new_plan: migration.plan.name,
    old_price: migration.customer.price,
    discounted_price: if migration.has_discount() { migration.discounted_price() } else { none },
    discount_from: if migration.has_discount() { migration.charged_from } else { none },
    new_price: migration.plan.price,
    new_price_from: migration.full_price_from,
    loses: migration.lost_features().map(feature => "{feature.label}").join("; "),
    notice,
  }
}

// These are in the form's order, and beside its spelling of the file's names.
pub fn given_names(record: Record) -> List<LetterName> {
  // They're just those that a letter would use.
  claim every it in result {
    record.proposal.letter_names.given(it.kind, it.original) == it.words
  }

  claim every entry in record.proposal.letter_names.all() {
    any it in result {
      it.kind == entry.kind and it.original.is_same(entry.original)
    }
  }

  given_for(:plan, record) + given_for(:feature, record)
}

fn given_for(kind: Kind, record: Record) -> List<LetterName> {
  record.proposal.nameable(kind, record.roster).filter_map(original => {
    LetterName { kind, original, words: try record.proposal.letter_names.given(kind, original) }
  })
}
