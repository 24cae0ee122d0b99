import icons { Icon }
import widgets/toasts
import ../desk
import ../rules/letter_names { LetterNames }
import ../rules/names { Name }
import ../rules/notices { Notice, group_notices }
import ../rules/proposal { Proposal }
import ../rules/wording { Terms }
import ./customer_sheet { CustomerLink }
import ./paged { Paged, usual_page_size }

pub view DraftNotices() {
  live notices =
    group_notices(desk.migrations, desk.proposal.explanation, desk.proposal.letter_names)

  if @notices.is_empty() {
    <p class="empty">"Nobody has a destination yet, so there’s nothing to tell them."</p>
  } else {
    <p class="hint">
      "Customers share a notice only when all of it is true of each of them. Open a customer to "
      "read theirs with the blanks filled in."
    </p>
    <NoticeCards notices={@notices} proposal={desk.proposal}/>
  }
}

pub view NoticeCards(notices: [Notice], proposal: Proposal) {
  <Paged count={notices.size} label="Pages of notices">
    view items(from, until) {
      for i in from..until {
        <NoticeCard number={i + 1} notice={notices[i]} proposal={proposal}/>
      }
    }
  </Paged>
}

view NoticeCard(number: Int, notice: Notice, proposal: Proposal) {
  <article class="notice" class.crowded={notice.recipients.size > usual_page_size}>
    <div class="audience">
      <h3>"Notice {number}: to {notice.terms.plan.title()}"</h3>
      <TermBadges terms={notice.terms}/>
      <Paged count={notice.recipients.size} label="Pages of those who get notice {number}">
        view items(from, until) {
          <ul>
            for migration in notice.recipients[from..until] key migration.customer.account {
              <li>
                <CustomerLink account={migration.customer.account} name={migration.customer.name}/>
              </li>
            }
          </ul>
        }
      </Paged>
      <button
        class="small screen-only"
        aria-label="Copy notice {number}"
        on.click={copy_wording(notice.wording)}
      >
        <Icon name={icons.clipboard_copy}/>"Copy"
      </button>
    </div>
    <Wording pieces={cut_at_blanks(notice, proposal)}/>
  </article>
}

view TermBadges(terms: Terms) {
  <div class="badges">
    <span class="badge">"{terms.change.name} price"</span>
    if terms.is_price_held { <span class="badge primary">"held for a guarantee"</span> }
    if terms.discount is some(discount) {
      <span class="badge success">"{discount.percent}% off"</span>
    }
    for feature in terms.lost key feature.folded {
      <span class="badge warning">"loses {feature.label}"</span>
    }
  </div>
}

data Piece { text: Text, is_blank: Bool }

view Wording(pieces: [Piece]) {
  <p class="letter">
    for i, piece in pieces key i {
      if piece.is_blank { <mark>{piece.text}</mark> } else { "{piece.text}" }
    }
  </p>
}

// No letter fills in brackets that are in the reason, or in a plan's or a feature's name. So the
// blanks are found in a second wording, which has a dash for each of those.
fn cut_at_blanks(notice: Notice, proposal: Proposal) -> List<Piece> {
  var terms = copy notice.terms
  terms.plan.name = without_brackets(terms.plan.name)
  terms.lost = terms.lost.map(feature => {
    Name(without_brackets(proposal.letter_names.in_letters(:feature, feature)))
  })

  var pieces = List<Piece>(), from = 0
  for at, byte in terms.wording(without_brackets(proposal.explanation), LetterNames()).bytes {
    if byte is not '[' | ']' { continue }
    until = if byte == ']' { at + 1 } else { at }
    pieces.push(Piece { text: notice.wording[from..until], is_blank: byte == ']' })
    from = until
  }

  pieces + [Piece { text: notice.wording[from..], is_blank: false }]
}

fn without_brackets(typed: Str) -> Text { typed.replace("[", "-").replace("]", "-") }

action copy_wording(wording: Text) {
  skip if running

  if await Clipboard.write(wording) {
    toasts.show("The notice is on your clipboard.", kind: :success)
  } else {
    toasts.show("This browser wouldn’t copy it.", kind: :error)
  }
}
