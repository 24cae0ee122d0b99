import browser
import icons { Icon }
import extra/data_table { Query, column }
import ../listing { Line, exemption_list, given_names, migration_list }
import ../phrases { describe_name, describe_source, headline }
import ../rules/calendar { long_date, short_date }
import ../rules/money { dollars }
import ../rules/record { Record }
import ./customer_sheet { CustomerLink }
import ./download_buttons { DownloadLetters, DownloadList, DownloadRecord }
import ./dry_run { Figures }
import ./notice_cards { NoticeCards }
import ./paged { usual_page_size, whole_if_printing }
import ./withdrawal

pub view ApprovedRecord(record: Record) {
  (signature, schedule) = (record.signature, record.proposal.schedule)

  <header class="record-heading">
    <div>
      <h2>{headline(record.proposal, record.roster)}</h2>
      <p class="muted">
        "Approved by {signature.name} on {long_date(signature.signed_on)}. Notices go out on "
        "{long_date(schedule.notice_on)}, and the notice period ends on "
        "{long_date(schedule.notice_ends_on())}."
      </p>
      if record.roster.source is some(source) { <p class="muted">{describe_source(source)}</p> }
    </div>
    <div class="stamp" aria-hidden="true">
      "Approved"<small>{short_date(signature.signed_on)}</small>
    </div>
  </header>
  <div class="row screen-only">
    <DownloadList record={record}/>
    <DownloadLetters record={record}/>
    <DownloadRecord record={record}/>
    <button on.click={Window.print()}><Icon name={icons.printer}/>"Print"</button>
    <button class="ghost end" on.click={withdrawal.ask_to_withdraw()}>
      <Icon name={icons.lock_open}/>"Withdraw approval"
    </button>
  </div>
  <Figures/>
  <h2>"Migration list"</h2>
  <MigrationList record={record}/>
  <h2>"Exemptions"</h2>
  <Exemptions record={record}/>
  <GivenNames record={record}/>
  <h2>"Notices to send"</h2>
  <NoticeCards notices={record.notices} proposal={record.proposal}/>
}

view MigrationList(record: Record) {
  var query = Query { page_size: usual_page_size }
  live columns = [
    column("moves_on", "Moves on"),
    column("customer", "Customer"),
    column("new_plan", "Plan"),
    column("old_price", "Pays now"),
    column("new_price", "Will pay"),
    column("notice", "Notice"),
  ]
  live table = data_table.table(
    migration_list(record),
    line => line.account,
    @columns,
    whole_if_printing(@query),
    on.query: @query = value,
  )

  <data_table.Table table={@table} label="Migration list" class="in-pane" empty="Nobody moves.">
    view cell(line, field) {
      match field {
        "moves_on" => "{short_date(line.moves_on)}"
        "customer" => <CustomerLink account={line.account} name={line.customer}/>
        "new_plan" => <div class="plan-name">"{line.old_plan} → {line.new_plan}"</div>
        "old_price" => "{dollars(line.old_price)}"
        "new_price" => <NewPrices line={line}/>
        else => "{@table.cell_text(line, field)}"
      }
    }
  </data_table.Table>
  if @table.records.size > usual_page_size {
    <data_table.Footer table={@table} label="Pages of the migration list" class="screen-only"/>
  }
}

view NewPrices(line: Line) {
  <div>
    if line.discounted_price is some(price) and line.discount_from is some(from) {
      <div class="muted">"{dollars(price)} from {short_date(from)}, "</div>
    }
    "{dollars(line.new_price)} from {short_date(line.new_price_from)}"
  </div>
}

view Exemptions(record: Record) {
  exemptions = exemption_list(record)

  <ul class="exemptions">
    for exemption in exemptions key exemption.customer.account {
      <li>
        <b>{record.roster.title_of(exemption.customer)}</b>
        " stays on {exemption.customer.plan.label}: {exemption.reason}"
      </li>
    }
    if exemptions.is_empty() { <li>"Nobody is exempt."</li> }
  </ul>
}

view GivenNames(record: Record) {
  names = given_names(record)

  if names.is_empty() { return }

  <h2>"Names in letters"</h2>
  <ul class="given-names">
    for i, name in names key i { <li>{describe_name(name)}</li> }
  </ul>
}
