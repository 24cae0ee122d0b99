import icons { Icon }
import time { Date }
import ../desk
import ../rules/calendar { days_after, short_date, short_month }
import ../rules/migration { Migration }
import ../rules/money { dollars }
import ../spans { Phase, Span, Stretch, goes_on, guarantee_ends_on, stretches, whole_span }
import ./customer_sheet { CustomerLink }
import ./paged { Paged }

pub view Timeline() {
  live whole = whole_span(desk.migrations, desk.schedule, desk.roster.source?.loaded_on)
  live lanes = desk.migrations.sorted_by(it => it.moves_on)
  live staying = desk.cases.size - desk.migrations.size
  live is_cut_short = @lanes.any(it => goes_on(it, desk.schedule, @whole))

  <Legend whole={@whole} is_cut_short={@is_cut_short}/>
  <div class="timeline" class.cut-short={@is_cut_short}>
    <div class="lane axis" aria-hidden="true">
      <div class="track">
        for i, tick in @whole.ticks() key i {
          <span class="tick" style.left="{@whole.percent_at(tick)}%">
            "{short_month(tick)} {tick.year}"
          </span>
        }
      </div>
    </div>
    <Paged count={@lanes.size} label="Pages of the timeline">
      view items(from, until) {
        for migration in @lanes[from..until] key migration.customer.account {
          <Lane migration={migration} whole={@whole}/>
        }
      }
    </Paged>
  </div>
  if @staying > 0 {
    <p class="hint">
      "Not shown: {@staying.with_noun("customer", "customers")} with no move date."
    </p>
  }
}

view Legend(whole: Span, is_cut_short: Bool) {
  <div class="legend">
    <span><i class="notice-period"></i>"Notice period"</span>
    <span><i class="guarantee"></i>"Guarantee"</span>
    <span><i class="move-day"></i>"Moves"</span>
    for phase in Phase.all {
      <span><i class="stretch {phase.name}"></i>{phase.label}</span>
    }
    if is_cut_short {
      <span><Icon name={icons.chevrons_right}/>{describe_end(whole)}</span>
    }
  </div>
}

view Lane(migration: Migration, whole: Span) {
  notice_period = Span { from: desk.schedule.notice_on, until: desk.schedule.notice_ends_on() }

  <div class="lane" data-account={migration.customer.account}>
    <span class="who">
      <CustomerLink account={migration.customer.account} name={migration.customer.name}/>
    </span>
    <div class="track">
      <Bar class="notice-period" span={notice_period} whole={whole}/>
      if guarantee_ends_on(migration) is some(until) and until >= whole.from {
        <Bar
          class="guarantee"
          span={Span { from: whole.from, until }}
          whole={whole}
          data-tip={describe_guarantee(until)}
        />
      }
      for i, stretch in stretches(migration, desk.schedule, whole) key i {
        <Bar
          class="stretch {stretch.phase.name}"
          span={stretch.span}
          whole={whole}
          data-tip={describe_stretch(stretch)}
        />
      }
      if migration.moves_on < whole.until {
        <i
          class="move-day"
          class.late={migration.is_notice_late(desk.schedule)}
          style.left="{whole.percent_at(migration.moves_on)}%"
          data-tip={describe_move(migration)}
        ></i>
      }
      if goes_on(migration, desk.schedule, whole) { <GoesOn migration={migration} whole={whole}/> }
    </div>
    <span class="prices">
      "{dollars(migration.customer.price)} → {dollars(migration.plan.price)}"
    </span>
  </div>
}

// Says what's beyond the end, and is red if any of that is too soon.
view GoesOn(migration: Migration, whole: Span) {
  all = stretches(migration, desk.schedule, whole)
  is_too_soon = all.any(it => it.is_too_soon_beyond(whole))
  tip = describe_beyond(migration, all, whole)

  <span class="goes-on" class.too-soon={is_too_soon} role="img" aria-label={tip} data-tip={tip}>
    <Icon name={icons.chevrons_right}/>
  </span>
}

view Bar(span: Span, whole: Span, ...i) {
  if span.from >= whole.until { return }
  (left, right) = (whole.percent_at(span.from), min(whole.percent_at(span.until), 100.0))
  <i style.left="{left}%" style.width="{right - left}%" ...></i>
}

fn describe_beyond(migration: Migration, all: [Stretch], whole: Span) -> Text {
  var parts: List<Text> = [describe_end(whole)]
  if guarantee_ends_on(migration) is some(until) and until > whole.until {
    parts.push(describe_guarantee(until))
  }

  if migration.moves_on >= whole.until { parts.push(describe_move(migration)) }
  for stretch in all {
    if stretch.is_too_soon_beyond(whole) {
      parts.push("{describe_stretch(stretch)}, which is too soon")
    } else if stretch.span.from >= whole.until {
      parts.push(describe_stretch(stretch))
    }
  }

  "{parts.join(". ")}."
}

fn describe_end(whole: Span) -> Text {
  last_day = days_after(whole.until, -1)
  "Goes on past {short_month(last_day)} {last_day.year}"
}

fn describe_guarantee(ends_on: Date) -> Text {
  "Guaranteed through {short_date(days_after(ends_on, -1))}"
}

fn describe_move(migration: Migration) -> Text {
  "Moves to {migration.plan.title()} on {short_date(migration.moves_on)}"
}

fn describe_stretch(stretch: Stretch) -> Text {
  "{dollars(stretch.price)} from {short_date(stretch.span.from)}"
}
