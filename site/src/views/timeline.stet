import ../desk
import ../rules/calendar { days_after, short_date, short_month }
import ../rules/migration { Migration }
import ../rules/money { dollars }
import ../spans { Phase, Span, guarantee_ends_on, stretches, whole_span }
import ./customer_sheet { CustomerLink }
import ./paged { Paged }

pub view Timeline() {
  live whole = whole_span(desk.migrations, desk.schedule, desk.roster.source?.loaded_on)
  live lanes = desk.migrations.sorted_by(it => it.moves_on)
  live staying = desk.cases.size - desk.migrations.size

  <Legend/>
  <div class="timeline">
    <div class="lane axis" aria-hidden="true">
      <div class="track">
        for i, tick in @whole.ticks() key i {
          <span class="tick" style.left="{@whole.percent_at(tick)}%">
            "{short_month(tick)} {tick.year}"
          </span>
        }
      </div>
    </div>
    <Paged count={@lanes.size} label="Pages of the timeline">
      view items(from, until) {
        for migration in @lanes[from..until] key migration.customer.account {
          <Lane migration={migration} whole={@whole}/>
        }
      }
    </Paged>
  </div>
  if @staying > 0 {
    <p class="hint">
      "Not shown: {@staying.with_noun("customer", "customers")} with no move date."
    </p>
  }
}

view Legend() {
  <div class="legend">
    <span><i class="notice-period"></i>"Notice period"</span>
    <span><i class="guarantee"></i>"Guarantee"</span>
    <span><i class="move-day"></i>"Moves"</span>
    for phase in Phase.all {
      <span><i class="stretch {phase.name}"></i>{phase.label}</span>
    }
  </div>
}

view Lane(migration: Migration, whole: Span) {
  notice_period = Span { from: desk.schedule.notice_on, until: desk.schedule.notice_ends_on() }

  <div class="lane" data-account={migration.customer.account}>
    <span class="who">
      <CustomerLink account={migration.customer.account} name={migration.customer.name}/>
    </span>
    <div class="track">
      <Bar class="notice-period" span={notice_period} whole={whole}/>
      if guarantee_ends_on(migration) is some(until) and until >= whole.from {
        <Bar
          class="guarantee"
          span={Span { from: whole.from, until }}
          whole={whole}
          data-tip="Guaranteed through {short_date(days_after(until, -1))}"
        />
      }
      for i, stretch in stretches(migration, desk.schedule, whole) key i {
        <Bar
          class="stretch {stretch.phase.name}"
          span={stretch.span}
          whole={whole}
          data-tip="{dollars(stretch.price)} from {short_date(stretch.span.from)}"
        />
      }
      <i
        class="move-day"
        class.late={migration.is_notice_late(desk.schedule)}
        style.left="{whole.percent_at(migration.moves_on)}%"
        data-tip="Moves to {migration.plan.title()} on {short_date(migration.moves_on)}"
      ></i>
    </div>
    <span class="prices">
      "{dollars(migration.customer.price)} → {dollars(migration.plan.price)}"
    </span>
  </div>
}

view Bar(span: Span, whole: Span, ...i) {
  left = whole.percent_at(span.from)
  <i style.left="{left}%" style.width="{whole.percent_at(span.until) - left}%" ...></i>
}
