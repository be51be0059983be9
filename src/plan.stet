// All that's worked out once for a matrix, and then used for every step.
import parallel
import ./division { Division, Grain, Import, ThreadCount }
import ./jobs { Jobs }
import ./layout { Layout }
import ./matrix { Matrix }
import ./partition
import ./schedule { Grouping, Schedule }
import ./waits { Waits }

// Barriers and signals run the same stages on the same threads, but in different tasks.
pub data Plan {
  division: Division,
  layout: Layout,
  by_level: Schedule,
  level_jobs: Jobs,
  grouped: Schedule,
  grouped_jobs: Jobs,
  direct: Waits,
  kept: Waits,
}

type Cut = levels | strips | subtrees

data Draft { division: Division, imports: List<List<Import>>, grouping: Grouping }

fn Draft.new(matrix: Matrix, take division: Division, grain: Grain) -> Draft {
  imports = division.imports(matrix)
  grouping = schedule.group(matrix, division, imports, grain)
  Draft { division, imports, grouping }
}

// The levels decide how many threads there's work for. Of the ways to divide the rows among that
// many, it takes the one that's expected to be quickest.
pub fn Plan.new(matrix: Matrix, max_threads: ThreadCount, grain: Grain) -> Plan {
  by_levels = Division(matrix, max_threads, grain)
  threads = by_levels.threads
  if threads == 1 or grain == 1 { return Plan.of(matrix, Draft(matrix, by_levels, grain)) }

  var drafts = parallel.map(Cut.all, cut => {
    division = try match cut {
      :levels => some(by_levels)
      :strips => Division.of(matrix, threads, partition.in_strips(matrix, threads))
      :subtrees => Division.of(matrix, threads, partition.by_subtrees(matrix, threads))
    }

    some(Draft(matrix, division, grain))
  })

  best = drafts.find_min_by(draft => draft?.grouping.time else Int.max_value()) else 0
  Plan.of(matrix, drafts[best].take() else panic("the levels always give a draft"))
}

fn Plan.of(matrix: Matrix, take draft: Draft) -> Plan {
  Draft { division, imports, grouping } = take draft
  layout = Layout(matrix, division)
  by_level = Schedule.by_level(division)
  grouped = Schedule(division, grouping.task_of_stage)
  direct = waits.direct(matrix, division, grouped)
  kept = waits.reduce(grouped, direct)
  level_jobs = Jobs(by_level, layout, imports)
  grouped_jobs = Jobs(grouped, layout, imports)
  Plan { division, layout, by_level, level_jobs, grouped, grouped_jobs, direct, kept }
}

// Solves some steps on this thread alone. Both lists have one step's slots after another's.
pub fn Plan.solve_alone(self, loads: [F64], edit unknowns: [F64]) {
  slots = @layout.slots()
  for step in 0..loads.size / slots {
    @grouped_jobs.solve_alone(@layout, loads.chunk(step, slots), edit unknowns.chunk(step, slots))
  }
}
