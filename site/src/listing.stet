// The approved record's dated migration list.
import fields
import time { Date }
import ./rules/migration { Migration }
import ./rules/money { Usd }
import ./rules/record { Record }

pub data Line {
  moves_on: Date,
  id: Int,
  customer: Text,
  old_plan: Text,
  new_plan: Text,
  old_price: Usd,
  discounted_price: Usd?,
  discount_from: Date?,
  new_price: Usd,
  new_price_from: Date,
  loses: Text,
  notice: Int,
}

pub Line is fields.Fields

pub fn migration_list(record: Record) -> List<Line> {
  var lines = List<Line>()
  for i, notice in record.notices {
    for migration in notice.recipients { lines.push(line_for(migration, i + 1)) }
  }

  lines.sorted_by(line => (line.moves_on, line.id))
}

fn line_for(migration: Migration, notice: Int) -> Line {
  Line {
    moves_on: migration.moves_on,
    id: migration.customer.id,
    customer: migration.customer.name,
    old_plan: migration.customer.plan.label,
    new_plan: migration.plan.name,
    old_price: migration.customer.price,
    discounted_price: if migration.has_discount() { migration.discounted_price() } else { none },
    discount_from: if migration.has_discount() { migration.charged_from } else { none },
    new_price: migration.plan.price,
    new_price_from: migration.full_price_from,
    loses: migration.lost_features().map(feature => "{feature.label}").join("; "),
    notice,
  }
}
