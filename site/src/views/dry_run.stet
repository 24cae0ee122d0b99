import ../desk
import ../rules/calendar { short_date }
import ../rules/money { Usd, dollars }
import ./diagram { Diagram }
import ./findings { Findings }

pub view DryRun() {
  <Figures/>
  <Diagram/>
  <Findings/>
}

pub view Figures() {
  live revenue_now = desk.cases.sum(case => Usd(case.customer.price))
  live revenue_after = desk.cases.sum(case => Usd(case.final_price()))

  <dl class="stats">
    <div>
      <dt>"Moving"</dt>
      <dd>"{desk.migrations.size.with_commas()} of {desk.cases.size.with_commas()}"</dd>
      if desk.migrations.map(it => it.moves_on).max() is some(last) {
        <dd>"by {short_date(last)}"</dd>
      }
    </div>
    <div>
      <dt>"Will pay more"</dt>
      <dd>"{desk.migrations.count(it => it.plan.price > it.customer.price).with_commas()}"</dd>
      <dd>
        "and {desk.migrations.count(it => it.plan.price < it.customer.price).with_commas()} will pay less"
      </dd>
    </div>
    <div>
      <dt>"Lose a feature"</dt>
      <dd>"{desk.losing.size.with_commas()}"</dd>
      <dd>"that they use today"</dd>
    </div>
    <div>
      <dt>"Monthly revenue"</dt>
      <dd>{dollars(@revenue_after)}</dd>
      <dd>"at full price, {dollars(@revenue_now)} now"</dd>
    </div>
  </dl>
}
