// The request that's open, all that follows from it, and the ways to change it.
import json
import locale
import storage
import time { Date }
import extra/undo { History }
import widgets/toasts
import ./rules/gaps { find_gaps }
import ./rules/proposal { Exception, Move, Plan, Proposal }
import ./rules/record { Record, Signature }
import ./rules/repairs { Repair }
import ./rules/request { Draft, Request }
import ./rules/review { review }
import ./rules/roster { Roster, Source }
import ./sample { first_draft, made_up_customers }

var opened_on = read_today()
var today = read_today()
var history = History<Draft>.new()

// Earlier versions of the page saved in `:local`. This one goes on from that until its first save.
var inherited_text = if Storage.get(:unsent, "request") is none {
  Storage.get(:local, "request")
} else {
  none
}

live inherited = json.try_decode<Request>(@inherited_text else "")

// No other area outlasts a browser that's killed.
live saved = storage.slot(
  "request",
  @inherited else Request(made_up_customers(@opened_on), first_draft(@opened_on)),
  area: :unsent,
  on.outside_change: @history.clear(),
)

pub live request = @saved.value
pub live roster = @request.roster
pub live customers = @roster.customers
pub live proposal = @request.proposal
pub live schedule = @proposal.schedule
pub live cases = review(@proposal, @customers)
pub live migrations = @cases.filter_map(case => case.migration())
pub live losing = @migrations.filter(migration => migration.loses_a_feature())
pub live gaps = find_gaps(@proposal, @roster, @cases, @today)
pub live problem_count = @gaps.size + @cases.sum(case => case.faults(@schedule).size)
pub live record = @request.record()
pub live is_approved = @record is not none
pub live lapsed_signature = @request.lapsed_signature()

pub live is_unreadable = @saved.is_unreadable
  or (@saved.found is none and @inherited_text is not none and @inherited is none)

pub live can_undo = @history.can_undo()
pub live can_redo = @history.can_redo()

task follow_calendar {
  loop {
    await sleep(1m)
    @today = read_today()
  }
}

fn read_today() -> Date { locale.local_date(Clock.now()) else time.date(Clock.now()) }

// Makes a change to the proposal, as one step that can be undone.
pub fn revise(change: fn(edit Proposal)) {
  var revised = newest_request().draft()
  if @is_approved { return }
  @history.change(edit revised, it => change(edit it.proposal))
  _ = @saved.change(it => it.revise(revised.proposal))
}

pub fn revise_plan(id: Int, change: fn(edit Plan)) {
  revise(revised => {
    for edit plan in revised.plans {
      if plan.id == id { change(edit plan) }
    }
  })
}

pub fn revise_move(id: Int, change: fn(edit Move)) {
  revise(revised => {
    for edit move in revised.moves {
      if move.id == id { change(edit move) }
    }
  })
}

pub fn make_exception(account: Str, exception: Exception) {
  // Another tab may have loaded a file that doesn't have them.
  if not newest_request().roster.accounts().has(account) { return report_change() }
  revise(revised => revised.exceptions[account] = exception)
}

pub fn repair(chosen: Repair) {
  // Another tab may have started over, which gives the customers new dates.
  @saved.read_again()
  newest_customers = copy @customers
  revise(revised => chosen.apply(edit revised, newest_customers))
}

pub fn step_back() {
  var revised = newest_request().draft()
  if @history.undo(edit revised) { _ = @saved.change(it => it.restore(revised)) }
}

pub fn step_forward() {
  var revised = newest_request().draft()
  if @history.redo(edit revised) { _ = @saved.change(it => it.restore(revised)) }
}

pub fn source_for(file_name: Str) -> Source { Source { file_name, loaded_on: read_today() } }

// Replaces the customers, as one step that can be undone.
pub fn load(seen: Request, loaded: Roster) {
  if not @saved.change(it => it.load(seen, loaded)) { return report_change() }
  if not @saved.has_failed { return @history.record(seen.draft()) }

  // Otherwise these customers, and every edit after them, would be gone at the next reload.
  @saved.set(seen)
  toasts.show(
    "This browser has no room to save those customers, so nothing was loaded.",
    kind: :error,
  )
}

pub fn sign(name: Str) {
  // Midnight may have passed since the calendar was last read.
  @today = read_today()
  (seen, signature) = (copy @request, Signature { name, signed_on: @today })
  @saved.change(it => it.sign(seen, signature))
  if @is_approved { @history.clear() }
}

pub fn can_be_made_again(approved: Record) -> Bool { approved.can_be_made_again(read_today()) }

pub fn withdraw(seen: Request) {
  if not @saved.change(it => it.withdraw(seen)) { report_change() }
}

pub fn start_over(seen: Request, draft_for: fn(Date) -> Proposal) {
  @today = read_today()
  fresh = Request(made_up_customers(@today), draft_for(@today))
  if @saved.change(it => it.start_over(seen, fresh)) { @history.clear() } else { report_change() }
}

fn report_change() {
  toasts.show("Another tab has changed the request, so it was left as it is.", kind: :warning)
}

// This tab may not have heard of another's save yet, and mustn't write an older proposal over it.
pub fn newest_request() -> Request {
  @saved.read_again()
  @request
}
