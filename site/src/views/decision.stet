// The controls for making an exception of one customer.
import ../desk
import ../explanations { explain_fault }
import ../phrases { name_features }
import ../rules/calendar { short_date }
import ../rules/customers { Customer }
import ../rules/money { dollars }
import ../rules/proposal { Exception, Move, Proposal, Reason }
import ../rules/review { Case, try_move }

// By the customer's account. These are kept out here, since a stray click can close the sheet.
var unfinished_reasons = Map<Text, Text>()

pub view Decision(customer: Customer) {
  live reason = @unfinished_reasons.get(customer.account) else ""
  live current = desk.proposal.exceptions.get(customer.account)

  fn decide(exception: Exception) { desk.make_exception(customer.account, exception) }

  fn exempt() {
    decide(:exempt(Reason.of(@reason.trim()) else return))
    @unfinished_reasons[customer.account] = ""
  }

  <h3>"Where they go"</h3>
  <div class="choices">
    <button
      class="plain"
      aria-pressed={@current is none}
      on.click={desk.revise(it => it.remove_exception(customer.account))}
    >
      <b>"Follow the moves’ conditions"</b>
    </button>
    for move in desk.proposal.moves {
      <button
        class="plain"
        aria-pressed={@current == :assign(move.id)}
        on.click={decide(:assign(move.id))}
      >
        <b>"Always use {move.title()}"</b>
        <small>{preview(desk.proposal, move, customer)}</small>
      </button>
    }
  </div>
  <form class="exemption" on.submit={exempt()}>
    <label>
      "Or exempt them, with a reason"
      <input
        placeholder="Why they can keep their plan"
        value={@reason}
        on.input={@unfinished_reasons[customer.account] = value}
      />
    </label>
    <button disabled={@reason.is_blank()}>"Exempt"</button>
  </form>
}

// Says what choosing a move would do, before it's chosen.
fn preview(proposal: Proposal, move: Move, customer: Customer) -> Text {
  case = Case { customer, outcome: try_move(proposal, move, customer) }
  :moved(migration) = case.outcome else return explain_fault(case, :stranded, proposal.schedule)
  (plan, lost) = (migration.plan, migration.lost_features())
  var text = "{plan.title()} ({dollars(plan.price)}) on {short_date(migration.moves_on)}."
  if not lost.is_empty() { text.add(" Loses {name_features(lost, "and")}.") }
  for fault in case.faults(proposal.schedule) { text.add(" {fault.label}.") }
  text
}
