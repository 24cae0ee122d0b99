import icons { Icon }
import widgets/toasts
import ../desk
import ../rules/notices { Notice, group_notices }
import ../rules/wording { Terms }
import ./customer_sheet { CustomerLink }

pub view DraftNotices() {
  live notices = group_notices(desk.migrations, desk.proposal.explanation)

  if @notices.is_empty() {
    <p class="empty">"Nobody has a destination yet, so there’s nothing to tell them."</p>
  } else {
    <p class="hint">
      "Customers share a notice only when all of it is true of each of them. Open a customer to "
      "read theirs with the blanks filled in."
    </p>
    <NoticeCards notices={@notices}/>
  }
}

pub view NoticeCards(notices: [Notice]) {
  for i, notice in notices key i {
    <article class="notice">
      <div class="audience">
        <h3>"Notice {i + 1}: to {notice.terms.plan.title()}"</h3>
        <TermBadges terms={notice.terms}/>
        <ul>
          for migration in notice.recipients key migration.customer.id {
            <li><CustomerLink id={migration.customer.id} name={migration.customer.name}/></li>
          }
        </ul>
        <button
          class="small screen-only"
          aria-label="Copy notice {i + 1}"
          on.click={copy_wording(notice.wording)}
        >
          <Icon name={icons.clipboard_copy}/>"Copy"
        </button>
      </div>
      <Wording text={notice.wording}/>
    </article>
  }
}

view TermBadges(terms: Terms) {
  <div class="badges">
    <span class="badge">"{terms.change.name} price"</span>
    if terms.is_price_held { <span class="badge primary">"held for a guarantee"</span> }
    if terms.discount is some(discount) {
      <span class="badge success">"{discount.percent}% off"</span>
    }
    for feature in terms.lost { <span class="badge warning">"loses {feature.label}"</span> }
  </div>
}

// Highlights each [blank].
view Wording(text: Str) {
  <p class="letter">
    for i, piece in text.split('[').list() key i {
      if i == 0 {
        "{piece}"
      } else if piece.cut(']') is (blank, some(rest)) {
        <mark>"[{blank}]"</mark>
        "{rest}"
      } else {
        "[{piece}"
      }
    }
  </p>
}

action copy_wording(wording: Text) {
  skip if running

  if await Clipboard.write(wording) {
    toasts.show("The notice is on your clipboard.", kind: :success)
  } else {
    toasts.show("This browser wouldn’t copy it.", kind: :error)
  }
}
