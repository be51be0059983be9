// All that's worked out once for a matrix, and then used for every step.
import ./division { Division, Grain }
import ./jobs { Jobs }
import ./layout { Layout }
import ./matrix { Matrix }
import ./schedule { Schedule }
import ./waits { Waits }

// Barriers and signals run the same stages on the same threads, but in different tasks.
pub data Plan {
  division: Division,
  layout: Layout,
  by_level: Schedule,
  level_jobs: Jobs,
  grouped: Schedule,
  grouped_jobs: Jobs,
  direct: Waits,
  kept: Waits,
}

pub fn Plan.new(matrix: Matrix, take division: Division, grain: Grain) -> Plan {
  layout = Layout(matrix, division)
  imports = division.imports(matrix)
  by_level = Schedule.by_level(division)
  grouped = Schedule(division, schedule.group(matrix, division, imports, grain).task_of_stage)
  direct = waits.direct(matrix, division, grouped)
  kept = waits.reduce(grouped, direct)
  level_jobs = Jobs(by_level, layout, imports)
  grouped_jobs = Jobs(grouped, layout, imports)
  Plan { division, layout, by_level, level_jobs, grouped, grouped_jobs, direct, kept }
}

// Solves some steps on this thread alone. Both lists have one step's slots after another's.
pub fn Plan.solve_alone(self, loads: [F64], edit unknowns: [F64]) {
  slots = @layout.slots()
  for step in 0..loads.size / slots {
    @grouped_jobs.solve_alone(@layout, loads.chunk(step, slots), edit unknowns.chunk(step, slots))
  }
}
