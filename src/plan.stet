// All that's worked out once for a matrix, and then used for every step.
import ./jobs { Jobs }
import ./layout { Layout }
import ./matrix { Matrix }
import ./schedule { Schedule }
import ./waits { Waits }

pub data Plan { schedule: Schedule, layout: Layout, jobs: Jobs, direct: Waits, kept: Waits }

pub fn Plan.new(matrix: Matrix, take schedule: Schedule) -> Plan {
  layout = Layout(matrix, schedule)
  jobs = Jobs(matrix, schedule, layout)
  direct = waits.direct(matrix, schedule)
  kept = waits.reduce(schedule, direct)
  Plan { schedule, layout, jobs, direct, kept }
}

// Solves some steps on this thread alone. Both lists have one step's slots after another's.
pub fn Plan.solve_alone(self, loads: [F64], edit unknowns: [F64]) {
  slots = @layout.slots()
  for step in 0..loads.size / slots {
    @jobs.solve_alone(@layout, loads.chunk(step, slots), edit unknowns.chunk(step, slots))
  }
}
