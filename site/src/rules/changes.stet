// What a load would change, for the page to say before it asks.
import ./proposal { Exception }
import ./request { Draft }
import ./roster { Roster }

pub data Changes { added: Int, removed: Int, changed: Int, dropped: Map<Text, Exception> }

pub fn changes_from(draft: Draft, loaded: Roster) -> Changes {
  // No exception is lost without warning, and none that stays is said to be.
  claim every account: Text {
    is_there = any customer in loaded.customers { customer.account == account }
    result.dropped.get(account)
      == if is_there { none } else { draft.proposal.exceptions.get(account) }
  }

  before = Map.of(draft.roster.customers, customer => (customer.account, customer))
  accounts = loaded.accounts()
  var dropped = copy draft.proposal.exceptions
  dropped.retain((account, _) => not accounts.has(account))
  Changes {
    added: loaded.customers.count(customer => not before.has(customer.account)),
    removed: draft.roster.customers.count(customer => not accounts.has(customer.account)),
    changed: loaded.customers.count(customer => {
      before.get(customer.account) is some(was) and not was.has_same_facts(customer)
    }),
    dropped,
  }
}
