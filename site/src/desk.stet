// The request that's open, and all that follows from it.
import locale
import storage
import time { Date }
import ./rules/request { Request }
import ./rules/review { review }
import ./sample { first_draft, made_up_customers }

var opened_on = read_today()

live saved =
  storage.slot("request", Request(made_up_customers(@opened_on), first_draft(@opened_on)))

pub live customers = @saved.value.customers
pub live proposal = @saved.value.proposal
pub live schedule = @proposal.schedule
pub live cases = review(@proposal, @customers)

fn read_today() -> Date { locale.local_date(Clock.now()) else time.date(Clock.now()) }
