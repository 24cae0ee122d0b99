import ../desk
import ../rules/letter_names { Kind }

pub view NameFields() {
  live count = desk.proposal.letter_names.all().size

  <details class="names">
    <summary>
      <span>"Use your customers’ words"</span>
      if @count > 0 {
        <span class="badge">{@count.with_noun("name", "names")}</span>
      }
    </summary>
    <div class="stack" tabindex="-1">
      <p class="hint">
        "The notices and letters use these in place of the file’s names, which stay everywhere "
        "else. Leave one blank to use the file’s."
      </p>
      for kind in Kind.all { <FieldsFor kind={kind}/> }
    </div>
  </details>
}

view FieldsFor(kind: Kind) {
  live names = desk.proposal.nameable(kind, desk.roster)
  live in_file = if kind == :plan { desk.roster.plans } else { desk.roster.features }

  if @names.is_empty() { return }
  <div class="fields headings" aria-hidden="true"><b>{kind.label}</b><b>"Name in letters"</b></div>
  for name in @names key name.folded {
    <label class="fields">
      <span>
        {name.label}
        if not name.is_in(@in_file) { <small>"No customer has this."</small> }
      </span>
      <input
        aria-label="Name in letters for the {kind.name} {name.label}"
        value={desk.proposal.letter_names.given(kind, name) else ""}
        on.change={desk.revise(it => it.letter_names.give(kind, name, value))}
      />
    </label>
  }
}
