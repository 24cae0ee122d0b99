// Lays out the diagram in which each customer is a thread from their old plan to their destination.
import ./rules/names { OldPlan }
import ./rules/proposal { Plan }
import ./rules/review { Case }

const thread_spacing = 6
const bundle_gap = 20

// The threads that start or end in one place.
pub data Bundle { label: Text, count: Int, top: Int = 0, is_dead_end: Bool = false }
pub data Thread { case: Case, from_y: Int, to_y: Int }
pub data Diagram { sources: List<Bundle>, ends: List<Bundle>, threads: List<Thread>, height: Int }

type End = plan(Plan) | exempt | contested | stranded

pub fn Bundle.height(self) -> Int { @count * thread_spacing }

pub fn lay_out(cases: [Case], offered: [OldPlan], plans: [Plan]) -> Diagram {
  old_plans = offered.filter(plan => cases.any(case => case.customer.plan.is_same(plan)))
  others = [End.exempt, :contested, :stranded].filter(end => cases.any(case => end_of(case) == end))
  places = plans.map(plan => End.plan(plan)) + others

  var sources = old_plans.map(plan => source_bundle(plan, cases))
  var ends = places.map(end => end_bundle(end, cases))
  height = max(stack_height(sources), stack_height(ends))
  center(edit sources, height)
  center(edit ends, height)

  // Taken in this order, threads that go the same way stay side by side.
  var threads = List<Thread>()
  var next_to_y = ends.map(bundle => bundle.top + thread_spacing / 2)
  for i, old_plan in old_plans {
    var from_y = sources[i].top + thread_spacing / 2
    for j, end in places {
      for case in cases.filter(it => it.customer.plan.is_same(old_plan) and end_of(it) == end) {
        threads.push(Thread { case, from_y, to_y: next_to_y[j] })
        from_y += thread_spacing
        next_to_y[j] += thread_spacing
      }
    }
  }

  Diagram { sources, ends, threads, height }
}

fn end_of(case: Case) -> End {
  match case.outcome {
    :moved(migration) => :plan(migration.plan)
    :exempt(_) => :exempt
    :contested(_) => :contested
    :stranded(_) => :stranded
  }
}

fn source_bundle(plan: OldPlan, cases: [Case]) -> Bundle {
  Bundle { label: plan.label, count: cases.count(case => case.customer.plan.is_same(plan)) }
}

fn end_bundle(end: End, cases: [Case]) -> Bundle {
  label: Text = match end {
    :plan(plan) => plan.title()
    :exempt => "Exempt"
    :contested => "Claimed twice"
    :stranded => "Stranded"
  }

  Bundle {
    label,
    count: cases.count(case => end_of(case) == end),
    is_dead_end: end is :contested | :stranded,
  }
}

fn stack_height(bundles: [Bundle]) -> Int { bundles.sum(bundle => bundle.height() + bundle_gap) }

fn center(edit bundles: List<Bundle>, height: Int) {
  var top = (height - stack_height(bundles) + bundle_gap) / 2
  for edit bundle in bundles {
    bundle.top = top
    top += bundle.height() + bundle_gap
  }
}
