// A *task* is what a thread does between one lot of waits and its next signal.
import ./division { Division, Stage, reads }
import ./lists { is_rising }
import ./matrix { Matrix }

// `stages` are consecutive ones of the thread.
pub data Task { thread: Size, stages: List<Size> }

// Tasks are known by their index in `tasks`. Each comes after those that it reads from, and a
// thread runs its own in that order.
//
// At the end, each thread has a *closing* task with no stages. It waits for the whole solve, as a
// simulation's next time step would.
pub data Schedule { threads: Size, tasks: List<Task>, task_of_stage: List<Size> }

// Whether a task has only one thread's stages, and a thread's tasks keep its stages in order.
pub spec fn keeps_threads(task_of_stage: [Size], stages: [Stage]) -> Bool {
  task_of_stage.size == stages.size and every second in 0..stages.size {
    every first in 0..second {
      if stages[first].thread == stages[second].thread {
        task_of_stage[first] <= task_of_stage[second]
      } else {
        task_of_stage[first] != task_of_stage[second]
      }
    }
  }
}

// Whether each stage is in just one task, which is its own thread's, and the closing tasks are
// last.
pub spec fn is_schedule_of(schedule: Schedule, division: Division) -> Bool {
  schedule.threads == division.threads <= schedule.tasks.size
    and keeps_threads(schedule.task_of_stage, division.stages)
    and are_tasks_of(schedule.tasks, schedule.task_of_stage, division.stages)
    and (every task in schedule.tasks { task.thread < schedule.threads })
    and every thread in 0..schedule.threads {
      schedule.tasks[closing_task(schedule, thread)].thread == thread
        and schedule.tasks[closing_task(schedule, thread)].stages.is_empty()
    }
}

pub spec fn closing_task(schedule: Schedule, thread: Int) -> Int {
  schedule.tasks.size - schedule.threads + thread
}

spec fn are_tasks_of(tasks: [Task], task_of_stage: [Size], stages: [Stage]) -> Bool {
  stages.size <= task_of_stage.size
    and (every id in 0..stages.size {
      task_of_stage[id] < tasks.size and any own in tasks[task_of_stage[id]].stages { own == id }
    })
    and every number, task in tasks {
      is_rising(task.stages) and every id in task.stages {
        id < stages.size and task_of_stage[id] == number and stages[id].thread == task.thread
      }
    }
}

// Whether each row that a stage reads is in an earlier stage, of the same task or an earlier one.
pub spec fn follows_reads(task_of_stage: [Size], division: Division, matrix: Matrix) -> Bool {
  division.stage_of_row.size == matrix.size()
    and task_of_stage.size == division.stages.size
    and every id, stage in division.stages {
      every row: u32 {
        if reads(matrix, stage, row) {
          row < division.stage_of_row.size
            and division.stage_of_row[row] < id
            and task_of_stage[division.stage_of_row[row]] <= task_of_stage[id]
        }
      }
    }
}

pub fn Schedule.new(division: Division, take task_of_stage: List<Size>) -> Schedule {
  proved require keeps_threads(task_of_stage, division.stages)

  claim is_schedule_of(result, division) and result.task_of_stage == old task_of_stage

  var tasks = List<Task>()
  for id, stage in division.stages {
    invariant are_tasks_of(tasks, task_of_stage, division.stages[..id])
    invariant every task in tasks { task.thread < division.threads }

    tasks.grow_to(task_of_stage[id] + 1, Task { thread: 0, stages: [] })
    edit task = tasks[task_of_stage[id]]
    task.thread = stage.thread
    task.stages.push(id)
  }

  tasks.append(List.filled_by(division.threads, thread => Task { thread, stages: [] }))
  Schedule { threads: division.threads, tasks, task_of_stage }
}

// Returns a task for each stage, so that barriers can come between the levels.
pub fn Schedule.by_level(division: Division) -> Schedule {
  Schedule(division, List.filled_by(division.stages.size, id => Size(id)))
}

pub fn Task.is_closing(self) -> Bool { @stages.is_empty() }

pub fn Schedule.tasks_by_thread(self) -> List<List<Size>> {
  claim result.size == @threads
    and every thread, ids in result { are_tasks_on(thread, ids, @tasks) }

  var ids = List.filled(@threads, List<Size>())
  for id, task in @tasks {
    invariant ids.size == @threads
      and every thread, own in ids { are_tasks_on(thread, own, @tasks[..id]) }

    ids[task.thread].push(id)
  }

  ids
}

// Whether `ids` are just the thread's tasks, in order.
pub spec fn are_tasks_on(thread: Int, ids: [Size], tasks: [Task]) -> Bool {
  is_rising(ids)
    and (every id in ids { id < tasks.size and tasks[id].thread == thread })
    and every id, task in tasks {
      task.thread != thread or any own in ids { own == id }
    }
}
