// The text of "Download the letters", which has a letter for each customer who moves.
import ../rules/calendar { long_date }
import ../rules/notices { Notice }
import ../rules/proposal { Proposal }
import ../rules/record { Record }
import ../rules/wording { letter }

pub fn all_letters(record: Record) -> Text {
  claim every case in record.cases {
    if case.outcome is :moved(migration) {
      result.contains(letter(migration, record.proposal.explanation, record.proposal.letter_names))
    }
  }

  sent_on = long_date(record.proposal.schedule.notice_on)
  var text = ""
  for i, notice in record.notices {
    for j, migration in notice.recipients {
      invariant has_letters(text, record.notices[..i], record.proposal)
      invariant every done in notice.recipients[..j] {
        text.contains(letter(done, record.proposal.explanation, record.proposal.letter_names))
      }

      recipient = record.roster.title_of(migration.customer)
      text.add("=== Notice {i + 1}, to send to {recipient} on {sent_on} ===\n\n")
      text.add(letter(migration, record.proposal.explanation, record.proposal.letter_names))
      text.add("\n\n")
    }
  }

  text
}

spec fn has_letters(text: Str, notices: [Notice], proposal: Proposal) -> Bool {
  every notice in notices {
    every migration in notice.recipients {
      text.contains(letter(migration, proposal.explanation, proposal.letter_names))
    }
  }
}
