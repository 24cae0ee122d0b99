// The text of "Download the record", which is all of an approved record in plain words.
import ../listing { Exemption, Line, exemption_list, given_names, migration_list }
import ../phrases { describe_name, describe_source, headline }
import ../rules/calendar { long_date }
import ../rules/money { dollars }
import ../rules/notices { Notice }
import ../rules/record { Record }
import ../rules/roster { Roster }

// A notice doesn't list those who get it, so that each customer appears just once.
pub fn record_as_text(record: Record) -> Text {
  claim result.starts_with(describe_approval(record))
  claim result.contains(
    section("Migration list", migration_list(record).map(it => describe_line(it, record.roster)))
  )
  claim result.contains(
    section("Exemptions", exemption_list(record).map(it => describe_exemption(it, record.roster)))
  )
  claim result.contains(names_section(record))
  claim every notice in record.notices { result.contains(notice.wording) }

  var text = describe_approval(record)
  text.add(
    section("Migration list", migration_list(record).map(it => describe_line(it, record.roster)))
  )
  text.add(
    section("Exemptions", exemption_list(record).map(it => describe_exemption(it, record.roster)))
  )
  text.add(names_section(record))
  text.add(all_wordings(record.notices))
  text
}

fn names_section(record: Record) -> Text {
  claim result.is_empty() == record.proposal.letter_names.all().is_empty()
  claim result.is_empty()
    or result == section("Names in letters", given_names(record).map(it => describe_name(it)))

  names = given_names(record)
  if names.is_empty() {
    ""
  } else {
    section("Names in letters", names.map(it => describe_name(it)))
  }
}

fn all_wordings(notices: [Notice]) -> Text {
  claim every notice in notices { result.contains(notice.wording) }

  var text = ""
  for i, notice in notices {
    invariant every done in notices[..i] { text.contains(done.wording) }

    text.add("\n=== Notice {i + 1} ===\n\n{notice.wording}\n")
  }

  text
}

fn section(title: Str, entries: [Text]) -> Text {
  "\n=== {title} ===\n\n{if entries.is_empty() { "None." } else { entries.join("\n") }}\n"
}

fn describe_approval(record: Record) -> Text {
  (signature, schedule) = (record.signature, record.proposal.schedule)
  "{headline(record.proposal, record.roster)}\n\n"
    + "Approved by {signature.name} on {long_date(signature.signed_on)}.\n"
    + "Notices go out on {long_date(schedule.notice_on)}.\n"
    + "The notice period ends on {long_date(schedule.notice_ends_on())}.\n"
    + (record.roster.source.map(source => "{describe_source(source)}\n") else "")
}

fn describe_line(line: Line, roster: Roster) -> Text {
  claim result.contains(line.customer) and result.contains(line.loses)
  claim roster.source is none or result.contains(line.account)

  title = roster.title(line.customer, line.account)
  lost = if line.loses.is_empty() { "no feature" } else { line.loses }
  "{long_date(line.moves_on)}: {title} moves from {line.old_plan} to {line.new_plan}. "
    + "{describe_prices(line)} Loses {lost}. Gets notice {line.notice}."
}

fn describe_prices(line: Line) -> Text {
  var text = "Pays {dollars(line.old_price)} a month now, "
  if line.discounted_price is some(price) and line.discount_from is some(from) {
    text.add("{dollars(price)} from {long_date(from)}, ")
  }

  "{text}and {dollars(line.new_price)} from {long_date(line.new_price_from)}."
}

fn describe_exemption(exemption: Exemption, roster: Roster) -> Text {
  claim result.contains(exemption.customer.name) and result.contains(exemption.reason)
  claim roster.source is none or result.contains(exemption.customer.account)

  "{roster.title_of(exemption.customer)} stays on {exemption.customer.plan.label}: {exemption.reason}"
}
