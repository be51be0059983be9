// All that's worked out once for a matrix, and then used for every step.
import parallel
import ./chains { Panel, are_apart, are_leftovers, has_piece, is_whole }
import ./division { Division, keeps_twins, reads, reads_lower_levels }
import ./grouping { Grouping, group }
import ./imports { Import, are_imports_of, supply }
import ./jobs { Jobs, carry }
import ./layout { Layout }
import ./levels { Levels, are_levels_of }
import ./matrix { Matrix, Solves, is_joined }
import ./partition { Grain, Partition, ThreadCount }
import ./schedule { Schedule, follows_reads, is_schedule_of, keeps_threads }
import ./shipments { Shipment, deliver }
import ./timeline { are_enough, is_reduction }
import ./waits { Waits, look_back }

// Barriers and signals run the same stages on the same threads, but in different tasks. For both
// solves, the rows are those of the joined matrix.
pub data Plan {
  solves: Solves,
  division: Division,
  layout: Layout,
  level_jobs: Jobs,
  grouped: Schedule,
  grouped_jobs: Jobs,
  direct: Waits,
  kept: Waits,
}

// What's proved of every plan, and so of the one that runs.
pub spec fn is_plan_for(plan: Plan, matrix: Matrix) -> Bool {
  match plan.solves {
    :forward => orders_rows(plan, matrix)
    :both => keeps_twins(plan.division)
      and any joined: Matrix { is_joined(joined, matrix) and orders_rows(plan, joined) }
  }
}

spec fn orders_rows(plan: Plan, matrix: Matrix) -> Bool {
  plan.division.stage_of_row.size == matrix.size()
    and is_schedule_of(plan.grouped, plan.division)
    and look_back(plan.direct)
    and are_enough(plan.direct, matrix, plan.division, plan.grouped)
    and look_back(plan.kept)
    and are_enough(plan.kept, matrix, plan.division, plan.grouped)
    and is_reduction(plan.kept, plan.direct, plan.grouped.tasks)
    and any sent: [Shipment] {
      deliver(sent, matrix, plan.division, plan.grouped)
        and carry(plan.grouped_jobs.by_task, sent, plan.layout.slot_of_row)
    }
}

// What's the same however the rows are divided.
data Survey {
  solves: Solves,
  matrix: read Matrix,
  leftovers: read Matrix,
  levels: read Levels,
  panels: [Panel],
}

spec fn is_sound(survey: Survey) -> Bool {
  are_levels_of(survey.levels, survey.matrix)
    and are_apart(survey.panels)
    and (every panel in survey.panels { is_whole(panel, survey.matrix, survey.levels.level_of) })
    and are_leftovers(survey.leftovers, survey.matrix, survey.panels)
}

type Cut = levels | strips | subtrees

data Draft { division: Division, copied: List<List<Import>>, grouping: Grouping }

spec fn is_draft_for(draft: Draft, matrix: Matrix) -> Bool {
  reads_lower_levels(draft.division, matrix)
    and supply(draft.copied, draft.division, matrix)
    and (every thread, own in draft.copied { are_imports_of(thread, own, draft.division, matrix) })
    and keeps_threads(draft.grouping.task_of_stage, draft.division.stages)
    and follows_reads(draft.grouping.task_of_stage, draft.division, matrix)
}

pub fn Plan.new(
  given: Matrix,
  max_threads: ThreadCount,
  grain: Grain,
  solves: Solves = :forward,
) -> Plan {
  claim is_plan_for(result, given) and result.solves == solves

  joined = if solves is :both { some(given.joined()) } else { none }
  matrix = if joined is some(whole) { whole } else { given }
  levels = Levels(matrix)
  panels = chains.find(matrix, levels.level_of, solves)
  trimmed = if panels.is_empty() { none } else { some(chains.leftovers(matrix, panels)) }
  leftovers = if trimmed is some(rest) { rest } else { matrix }
  survey = Survey { solves, matrix, leftovers, levels, panels }
  Draft { division, copied, grouping } = survey.quickest_draft(given, max_threads, grain)

  grouped = Schedule(division, grouping.task_of_stage)
  (layout, direct) = parallel.both_complete(
    () => Layout(matrix, leftovers, division, solves),
    () => waits.direct(matrix, division, grouped),
  )

  kept = waits.reduce(grouped, direct)
  by_level = Schedule.by_level(division)
  level_jobs = Jobs(by_level, layout, shipments.find(matrix, division, by_level, copied))
  grouped_jobs = Jobs(grouped, layout, shipments.find(matrix, division, grouped, copied))
  Plan { solves, division, layout, level_jobs, grouped, grouped_jobs, direct, kept }
}

// The levels decide how many threads there's work for. Of the ways to divide the rows among that
// many, it takes the one that's expected to be quickest. It divides the `given` matrix's rows, and
// any backward rows go with their twins.
fn Survey.quickest_draft(self, given: Matrix, max_threads: ThreadCount, grain: Grain) -> Draft {
  proved require is_sound(self)

  claim is_draft_for(result, @matrix) and (@solves is :forward or keeps_twins(result.division))

  by_levels = match @solves {
    :forward => partition.by_levels(given, @levels, max_threads, grain)
    :both => partition.by_levels(given, Levels(given), max_threads, grain)
  }

  threads = by_levels.threads()
  if threads == 1 or grain == 1 { return @draft(by_levels, grain) }

  var drafts = parallel.map(Cut.all, cut => match cut {
    :levels => @draft(by_levels, grain)
    :strips => @draft(partition.in_strips(given, threads), grain)
    :subtrees => @draft(partition.by_subtrees(given, threads), grain)
  })

  drafts.swap_remove(drafts.find_min_by(draft => draft.grouping.time) else panic("there are three"))
}

fn Survey.draft(self, take rows: Partition, grain: Grain) -> Draft {
  proved require is_sound(self)
  require @solves is :forward or @matrix.size() == 2 * rows.thread_of_row.size

  claim is_draft_for(result, @matrix) and (@solves is :forward or keeps_twins(result.division))

  division = Division(@levels, @panels, if @solves is :both { rows.joined(@panels) } else { rows })
  copied = imports.find(division, @leftovers)
  proof panels_and_leftovers_cover(self, division)
  Draft { division, copied, grouping: group(@leftovers, division, copied, grain) }
}

// What a row reads is among its leftovers, or in a panel that its thread has made by then.
proof fn panels_and_leftovers_cover(survey: Survey, division: Division) {
  require is_sound(survey)
  require every panel in survey.panels {
    every column in panel.columns {
      any stage in division.stages { has_piece(stage.panels, panel, column.row) }
    }
  }

  claim every id, stage in division.stages {
    every row: u32 {
      if reads(survey.matrix, stage, row) {
        any other in 0..=id {
          division.stages[other].thread == stage.thread
            and reads(survey.leftovers, division.stages[other], row)
        }
      }
    }
  }
}

// Returns the plan that a single thread would have, or none if this is it.
pub fn Plan.for_single_thread(self, matrix: Matrix) -> Plan? {
  claim if result is some(single) { is_plan_for(single, matrix) and single.solves == @solves }

  if @division.threads == 1 { none } else { Plan(matrix, 1, 1, @solves) }
}

// Solves some steps on this thread alone, and spoils their loads. Both lists have one step's slots
// after another's.
pub fn Plan.solve_alone(self, edit loads: [F64], edit unknowns: [F64]) {
  // Rows that were cut up for several threads have narrower bands, and take one thread longer.
  require @division.threads == 1

  slots = @layout.slots()
  for step in 0..loads.size / slots {
    @grouped_jobs.solve_alone(
      @layout,
      edit loads.chunk(step, slots),
      edit unknowns.chunk(step, slots),
    )
  }
}
