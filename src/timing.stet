// Has each method solve a round's sheets while nothing else runs, times it, and compares its bits
// with those of the plain solve. No timed solve starts until the one before has ended.
import ./drives { Drive }
import ./laps { Lap }
import ./layout { Layout }
import ./methods { Efforts, Method, order_in }
import ./plan { Plan }
import ./progress { Progress }
import ./sheets { Sheets, single_sheet, team_sheet }
import ./slots { Slots }
import ./team { Member, Team }

// `plan` is the team's, and `single` is for one thread.
pub data Timer { plan: read Plan, single: read Plan, team: Team, batches_per_round: Size }

fn Timer.plan_of(self, method: Method) -> read Plan {
  if method is :single_thread { @single } else { @plan }
}

// Returns the thread's drive for each method, or none where it has no part.
pub fn Timer.drives_for<D>(self, thread: Size, make: fn(Layout) -> D) -> List<D?> {
  Method.all.map(method => if method.runs_on(thread) {
    some(make(@plan_of(method).layout))
  } else {
    none
  })
}

// Does a member's part of a round by every method. The whole team has to call this.
pub fn Timer.time_round<D: Drive>(
  self,
  round: Size,
  edit member: Member,
  edit slots: Slots,
  edit drives: [D?],
) {
  for method in order_in(round) {
    if edit drives[Int(method)] is some(drive) {
      var laps = List<Lap>()
      for place in 0..@batches_per_round {
        laps.push(@solve_timed(method, place, edit member, edit slots, edit drive) else break)
      }

      Efforts.add_laps(method, @plan_of(method).division.threads, laps)
    }

    @team.gather(edit member)
  }
}

// Does a member's part of a batch, and compares the bits. Returns none if the history has ended.
pub fn Timer.solve_timed<D: Drive>(
  self,
  method: Method,
  place: Size,
  edit member: Member,
  edit slots: Slots,
  edit drive: D,
) -> Lap? {
  plan = @plan_of(method)
  sheet = if method is :single_thread { single_sheet(place) } else { team_sheet(place) }
  (steps, width) = (Sheets.steps(sheet), plan.layout.slots())
  if steps == 0 { return none }
  slots.resize(plan.layout, steps)
  drive.fetch(sheet, edit slots.loads)
  for step in 0..steps { member.forget(plan, edit slots.unknowns.chunk(step, width)) }

  if method.waiting is not none { @team.meet(edit member) }
  (start, earlier_waits) = (Clock.monotonic(), member.waiter.waits)
  var solved = start
  for step in 0..steps {
    edit loads = slots.loads.chunk(step, width)
    edit unknowns = slots.unknowns.chunk(step, width)
    drive.before_step(step, edit loads)
    if method.waiting is some(waiting) {
      @team.solve(plan, waiting, edit member, edit loads, edit unknowns)
    } else {
      plan.solve_alone(edit loads, edit unknowns)
    }

    if step == steps - 1 { solved = Clock.monotonic() }
    drive.after_step(unknowns)
  }

  end = if D.works_after_step { Clock.monotonic() } else { solved }
  share = plan.layout.shares[member.thread]
  for step in 0..steps {
    first = step * width + share.first_slot
    if not Sheets.matches(sheet, first, slots.unknowns[first..][..share.slots]) {
      Progress.note(:differs(method))
    }
  }

  Lap { start, solved, end, waits: member.waiter.waits - earlier_waits }
}
