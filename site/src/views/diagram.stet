import ../desk
import ../phrases { Standing, destination_of, standing_of }
import ../threads { Bundle, lay_out }
import ../viewing

// The threads run between these, in a drawing that's stretched to fit.
const width = 100
const middle = width / 2

pub view Diagram() {
  live diagram = lay_out(desk.cases, desk.roster.plans, desk.proposal)

  <figure>
    <div class="loom" style.height="{@diagram.height}px">
      <Bundles class="sources" aria-label="Retired plans" bundles={@diagram.sources}/>
      <svg viewBox="0 0 {width} {@diagram.height}" preserveAspectRatio="none" aria-hidden="true">
        for thread in @diagram.threads key thread.case.customer.account {
          <path
            role="presentation"
            class="thread {standing_of(thread.case, desk.schedule).name}"
            d="M 0 {thread.from_y} C {middle} {thread.from_y} {middle} {thread.to_y} {width} {thread.to_y}"
            data-tip="{desk.roster.title_of(thread.case.customer)} → {destination_of(thread.case).label()}"
            on.click={viewing.open_customer(thread.case.customer.account)}
          />
        }
        for i, band in @diagram.bands key i {
          ((from_top, from_bottom), (to_top, to_bottom)) = (band.from, band.to)
          <path
            role="presentation"
            class="band {band.standing.name}"
            d="M 0 {from_top} C {middle} {from_top} {middle} {to_top} {width} {to_top} V {to_bottom} C {middle} {to_bottom} {middle} {from_bottom} 0 {from_bottom} Z"
            data-tip="{band.label}: {band.count.with_noun("customer", "customers")} · {band.standing.label}"
          />
        }
      </svg>
      <Bundles class="ends" aria-label="Destinations" bundles={@diagram.ends}/>
    </div>
    <figcaption class="legend">
      <span>
        if @diagram.bands.is_empty() {
          "Each thread is one customer."
        } else {
          "A wider band has more customers."
        }
      </span>
      for standing in Standing.all {
        <span><i class="swatch {standing.name}"></i>{standing.label}</span>
      }
    </figcaption>
  </figure>
}

view Bundles(bundles: [Bundle], ...ul) {
  <ul ...>
    for i, bundle in bundles key i {
      <li
        class.dead-end={bundle.is_dead_end}
        style.top="{bundle.top}px"
        style.height="{bundle.height}px"
      >
        <span>"{bundle.label} "</span>
        <b>"{bundle.count.with_commas()}"</b>
      </li>
    }
  </ul>
}
