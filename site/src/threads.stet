// Lays out the diagram in which each customer is a thread from their old plan to their destination.
// When there are too many to draw, those who fare alike are one band.
import ./phrases { Destination, Standing, standing_of }
import ./rules/names { OldPlan }
import ./rules/proposal { Proposal, Schedule }
import ./rules/review { Case }

const thread_spacing = 6
const bundle_gap = 20
const max_threads = 40

// The bands get what the gaps leave of this height, but never less than the least.
const banded_height = 320
const least_for_bands = 60

// The threads that start or end in one place.
pub data Bundle {
  label: Text,
  count: Int,
  top: Int = 0,
  height: Int = 0,
  is_dead_end: Bool = false,
}

pub data Thread { case: Case, from_y: Int, to_y: Int }

// `from` and `to` each have its top and its bottom.
pub data Band { label: Text, standing: Standing, count: Int, from: (Int, Int), to: (Int, Int) }

pub data Diagram {
  sources: List<Bundle>,
  ends: List<Bundle>,
  threads: List<Thread> = [],
  bands: List<Band> = [],
  height: Int,
}

// The customers who go from one bundle to another. `left` counts those who are above them in their
// source, and `arrived` those above them at their end.
data Route { cases: List<Case>, source: Bundle, end: Bundle, left: Int, arrived: Int }

// This many customers take up that many pixels.
data Scale { customers: Int, pixels: Int }

fn Scale.height_of(self, count: Int) -> Int {
  if count == 0 { 0 } else { (count * @pixels).ceil_div(@customers) }
}

pub fn lay_out(cases: [Case], offered: [OldPlan], proposal: Proposal) -> Diagram {
  old_plans = offered.filter(plan => cases.any(case => case.customer.plan.is_same(plan)))
  others =
    [Destination.exempt, :contested, :stranded].filter(end => cases.any(case => ends_at(case, end)))
  places = proposal.plans.map(plan => Destination.plan(plan)) + others

  is_banded = cases.size > max_threads
  room = max(least_for_bands, banded_height - bundle_gap * max(old_plans.size, places.size))
  scale = Scale {
    customers: cases.size,
    pixels: if is_banded { room } else { cases.size * thread_spacing },
  }

  var diagram = stack(
    old_plans.map(plan => source_bundle(plan, cases)),
    places.map(end => end_bundle(end, cases)),
    scale,
  )

  routes = find_routes(cases, old_plans, places, diagram)
  if is_banded {
    diagram.bands = routes.flat_map(route => route.bands(proposal.schedule, scale))
  } else {
    diagram.threads = routes.flat_map(route => route.threads())
  }

  diagram
}

// Taken in this order, threads that go the same way stay side by side.
fn find_routes(
  cases: [Case],
  old_plans: [OldPlan],
  places: [Destination],
  diagram: Diagram,
) -> List<Route> {
  var routes = List<Route>(), arrived = List.filled(places.size, 0)
  for i, old_plan in old_plans {
    var left = 0
    for j, end in places {
      going = cases.filter(it => it.customer.plan.is_same(old_plan) and ends_at(it, end))
      count = going.size
      routes.push(Route {
        cases: going,
        source: diagram.sources[i],
        end: diagram.ends[j],
        left,
        arrived: arrived[j],
      })

      left += count
      arrived[j] += count
    }
  }

  routes
}

fn Route.threads(self) -> List<Thread> {
  List.filled_by(@cases.size, i => Thread {
    case: @cases[i],
    from_y: @source.thread_y(@left + i),
    to_y: @end.thread_y(@arrived + i),
  })
}

fn Route.bands(self, schedule: Schedule, scale: Scale) -> List<Band> {
  standings = @cases.map(case => standing_of(case, schedule))
  var bands = List<Band>(), above = 0
  for standing in Standing.all.filter(it => standings.has(it)) {
    count = standings.count(it => it == standing)
    bands.push(Band {
      label: "{@source.label} → {@end.label}",
      standing,
      count,
      from: @source.part(@left + above, count, scale),
      to: @end.part(@arrived + above, count, scale),
    })

    above += count
  }

  bands
}

fn Bundle.thread_y(self, earlier: Int) -> Int {
  @top + earlier * thread_spacing + thread_spacing / 2
}

fn Bundle.part(self, earlier: Int, count: Int, scale: Scale) -> (Int, Int) {
  (@top + scale.height_of(earlier), @top + scale.height_of(earlier + count))
}

fn ends_at(case: Case, end: Destination) -> Bool {
  match case.outcome {
    :moved(migration) => end is :plan(plan) and plan.id == migration.plan.id
    :exempt(_) => end is :exempt
    :contested(_) => end is :contested
    :stranded(_) => end is :stranded
  }
}

fn source_bundle(plan: OldPlan, cases: [Case]) -> Bundle {
  Bundle { label: plan.label, count: cases.count(case => case.customer.plan.is_same(plan)) }
}

fn end_bundle(end: Destination, cases: [Case]) -> Bundle {
  Bundle {
    label: end.label(),
    count: cases.count(case => ends_at(case, end)),
    is_dead_end: end is :contested | :stranded,
  }
}

fn stack(take sources: List<Bundle>, take ends: List<Bundle>, scale: Scale) -> Diagram {
  height = max(stack_height(sources, scale), stack_height(ends, scale))
  center(edit sources, height, scale)
  center(edit ends, height, scale)
  Diagram { sources, ends, height }
}

fn stack_height(bundles: [Bundle], scale: Scale) -> Int {
  bundles.sum(bundle => scale.height_of(bundle.count) + bundle_gap)
}

fn center(edit bundles: List<Bundle>, height: Int, scale: Scale) {
  var top = (height - stack_height(bundles, scale) + bundle_gap) / 2
  for edit bundle in bundles {
    bundle.top = top
    bundle.height = scale.height_of(bundle.count)
    top += bundle.height + bundle_gap
  }
}
