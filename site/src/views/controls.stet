import icons { Icon }
import widgets/toasts
import ../rules/calendar { FormDate }
import ../rules/money { Price }
import ../rules/names { Name }

// One numbered part of the form.
pub view Part(number: Int, title: Str, children: view()) {
  <section class="part">
    <h2><span aria-hidden="true">"{number}"</span>{title}</h2>
    children()
  </section>
}

// A date that's being typed passes through others on the way, so it's only taken at Enter or when
// the field is left. One that's picked from the calendar is taken at once.
pub view DateField(label: Str, date: FormDate, on.pick: FormDate) {
  var entered: FormDate? = date
  var is_typing = false

  task follow_date {
    restart on date

    @entered = date
  }

  fn finish() {
    @is_typing = false
    if @entered == date { return }
    if @entered is some(chosen) { return on.pick(chosen) }
    @entered = date
    toasts.show("{label}: enter a whole date, from 2000 to 2199.", kind: :warning)
  }

  <label>
    {label}
    <input
      type="date"
      value={edit @entered}
      on.keydown={if event.key == "Enter" { finish() } else { @is_typing = true }}
      on.pointerdown={@is_typing = false}
      on.change={if not @is_typing { finish() }}
      on.blur={finish()}
    />
  </label>
}

// Left to itself, a field only says that a price isn't valid. This one says what would be.
pub view PriceField(price: Price, on.enter: Price) {
  var entered: Price? = price

  task follow_price {
    restart on price

    @entered = price
  }

  fn finish() {
    if @entered is some(chosen) { return on.enter(chosen) }
    @entered = price
    toasts.show(
      "$ a month: enter a number from 0 to 1,000,000, with at most two decimals.",
      kind: :warning,
    )
  }

  <label>
    "$ a month"
    <input name="price" inputmode="decimal" value={edit @entered} on.change={finish()}/>
  </label>
}

pub view RemoveButton(name: Str, ...button) {
  <button class="ghost icon small" aria-label="Remove {name}" data-tip="Remove {name}" ...>
    <Icon name={icons.trash_2}/>
  </button>
}

// Keeps a list in step with the checkbox for one of its names.
pub fn set_ticked(edit names: List<Name>, name: Name, is_ticked: Bool) {
  names.retain(other => not other.is_same(name))
  if is_ticked { names.push(name) }
}
