import icons { Icon }
import ../desk
import ../explanations { explain_fault, explain_gap }
import ../phrases { name_features }
import ../rules/calendar { FormDate, short_date }
import ../rules/repairs { Repair }
import ../rules/review { Fault }
import ./customer_sheet { CustomerLink }
import ./paged { Paged }

const page_size = 10

pub table all_clear(fault: Fault) -> Str {
  :stranded       => "Nobody is left with nowhere to go."
  :contested      => "Nobody is claimed by more than one move."
  :broken_promise => "No price rises during a guarantee, and every paid year is honored."
  :late_notice    => "Everyone who moves gets their full notice."
}

pub view Gaps() {
  <div class="gaps" role="status">
    for i, gap in desk.gaps key i {
      <p class="alert danger gap">{explain_gap(gap)}</p>
    }
  </div>
}

pub view Findings() {
  <div class="findings">
    for fault in Fault.all { <FaultCard fault={fault}/> }
    <LossCard/>
  </div>
}

view FaultCard(fault: Fault) {
  live cases = desk.cases.filter(case => case.has(fault, desk.schedule))

  <section class="finding {fault.name}" class.clear={@cases.is_empty()} tabindex="-1">
    <Heading title={fault.label} count={@cases.size}/>
    if @cases.is_empty() {
      <p>{all_clear(fault)}</p>
    } else {
      <Paged count={@cases.size} page_size={page_size} label="Pages of {fault.label}">
        view items(from, until) {
          <ul>
            for case in @cases[from..until] key case.customer.account {
              <li>
                <CustomerLink account={case.customer.account} name={case.customer.name}/>
                " {explain_fault(case, fault, desk.schedule)}"
              </li>
            }
          </ul>
        }
      </Paged>
      <footer><Remedy fault={fault}/></footer>
    }
  </section>
}

view Remedy(fault: Fault) {
  match fault {
    :stranded => <p>"Widen a move, or open a customer to place or exempt them."</p>
    :contested => <p>"Narrow a move, or open a customer to choose theirs."</p>
    :broken_promise => <Repairs/>
    :late_notice => if FormDate.of(desk.schedule.notice_ends_on()) is some(day) {
      <button class="small" on.click={desk.revise(it => it.schedule.starts_on = day)}>
        "Begin moves on {short_date(day)}"
      </button>
    }
  }
}

view Repairs() {
  live offered = Repair.all.filter(repair => repair.would_mend(desk.proposal, desk.customers))

  <div class="row">
    for repair in @offered {
      <button class="small" on.click={desk.repair(repair)}>{repair.label}</button>
    }
    if @offered.is_empty() { <p>"Give them their full notice first."</p> }
  </div>
}

view LossCard() {
  <section class="finding losses" class.clear={desk.losing.is_empty()}>
    <Heading title="Lost features" count={desk.losing.size}/>
    if desk.losing.is_empty() {
      <p>"Everyone who moves keeps the features that they use."</p>
    } else {
      <Paged count={desk.losing.size} page_size={page_size} label="Pages of Lost features">
        view items(from, until) {
          <ul>
            for migration in desk.losing[from..until] key migration.customer.account {
              <li>
                <CustomerLink account={migration.customer.account} name={migration.customer.name}/>
                " Loses {name_features(migration.lost_features(), "and")} on {migration.plan.title()}."
              </li>
            }
          </ul>
        }
      </Paged>
      <footer>
        <p>
          "These don’t stop an approval, unless they cut into a paid year. Each customer’s notice "
          "names what they lose."
        </p>
      </footer>
    }
  </section>
}

view Heading(title: Str, count: Int) {
  <h2>
    <Icon name={if count == 0 { icons.circle_check } else { icons.triangle_alert }}/>
    {title}
    if count > 0 { <span class="count">" {count.with_commas()}"</span> }
  </h2>
}
