// What a Controller is proved to do. These definitions are only for claims, and call none of the
// code that decides what they judge. The claims themselves are in turns.stet.
//
// The groups are those of README.md's "What's proved", which names each promise's statement. In a
// group, the promises come first, and then the terms that they use. Some promises overlap on
// purpose: is_safe_switch, keeps_each_place and is_not_overdue rule out harm to those in the
// queues, without going by what the advice was.

part of turns

// ---- Switching ----

// Nobody is let in while another phase is being served, or while the last one or any that's
// marked may still be clearing.
spec fn is_safe_switch(before: Controller, after: Controller) -> Bool {
  served = after.serving() else return true
  match before.stage {
    :turn => served == before.phase
    :changeover(length) => served == before.phase
      and after.latest_time - before.stage_began >= length
      and is_clear_for(before, served, after.latest_time.micros())
  }
}

// Until a phase that has someone waiting has been served, each switch brings it closer. So it waits
// for less than one round.
spec fn keeps_each_place(before: Controller, after: Controller) -> Bool {
  count = before.layout.phases.size
  every at, phase in before.layout.phases {
    is_empty(before, phase)
      or after.phase == before.phase
      or before.serving() == at
      or steps_between(after.phase, at, count) < steps_between(before.phase, at, count)
  }
}

// Turns only start and end as the advice says. A changeover lasts for its full duration, and then
// the turn that it leads to starts.
spec fn switches_as_advised(
  before: Controller,
  now: Duration,
  action: Action,
  after: Controller,
) -> Bool {
  stays = is_same_stage(before, after) and is_same_plan(before, after)
  match before.stage {
    :changeover(length) => if now.micros() - before.stage_began.micros() < length.micros() {
      action is :wait and stays
    } else {
      action == :start(before.phase)
        and has_begun(after, before.phase, :turn, now)
        and is_same_plan(before, after)
    }
    :turn => match action {
      :wait | :start(_) => false
      :rest(phase) | :keep(phase) | :extend(phase) => phase == before.phase and stays
      :end(ending) => hands_over(before, now, ending, after)
    }
  }
}

// Service stops, and the changeover for the switch that's really being made begins now.
spec fn hands_over(before: Controller, now: Duration, ending: Ending, after: Controller) -> Bool {
  ending.phase == before.phase
    and skips_nobody(before, ending)
    and after.stage is :changeover(length)
    and has_begun(after, ending.next, :changeover(length), now)
    and is_just_long_enough(before, now, ending.next, length)
    and replans_between_cycles(before, ending, after)
}

// A changeover gets the time that was given for it, and only more if a marked phase needs that.
spec fn is_just_long_enough(
  controller: Controller,
  now: Duration,
  next: Int,
  length: Duration,
) -> Bool {
  given = time_to_change(controller.layout.phases[controller.phase], next)
  ends = now.micros() + length.micros()
  length >= given
    and is_clear_for(controller, next, ends)
    and (length == given or not is_clear_for(controller, next, ends - 1))
}

// The next turn goes to the nearest phase in the order that has someone waiting, and the ending
// lists the ones before it.
spec fn skips_nobody(controller: Controller, ending: Ending) -> Bool {
  phases = controller.layout.phases
  ending.next < phases.size
    and ending.next != ending.phase
    and not is_empty(controller, phases[ending.next])
    and is_passed_over(ending.skipped, ending.phase, ending.next, phases.size)
    and every at, phase in phases {
      if lies_between(ending.phase, at, ending.next) or ending.skipped.has(at) {
        is_empty(controller, phase) and not has_lost_queue(controller, phase)
      }
    }
}

// A phase's time is noted in the call that stops serving it, and in no other.
spec fn notes_each_ending(before: Controller, after: Controller) -> Bool {
  after.turn_ended.size == before.turn_ended.size and every at, time in after.turn_ended {
    has_stopped = before.serving() == at and after.serving() != at
    time == if has_stopped { after.latest_time } else { before.turn_ended[at] }
  }
}

// By this time in microseconds, every other marked phase's changeover to this one has passed since
// that phase's latest turn ended.
spec fn is_clear_for(controller: Controller, next: Int, time: Int) -> Bool {
  every at, phase in controller.layout.phases {
    if phase.must_clear and at != next {
      controller.turn_ended.get(at) is some(ended)
        and time - ended.micros() >= time_to_change(phase, next).micros()
    }
  }
}

// ---- How long a turn lasts ----

// A turn rests just when nobody is held up.
spec fn rests_when_it_can(controller: Controller, action: Action) -> Bool {
  if controller.stage is :turn { (action is :rest(_)) == not holds_someone_up(controller) }
}

// A turn's clock starts from zero in the call that leaves it holding someone up, and runs on
// for as long as it does.
spec fn keeps_the_clock(before: Controller, after: Controller) -> Bool {
  if not is_clock_running(after) { return true }
  after.clock_began == if is_clock_running(before) { before.clock_began } else { after.latest_time }
}

// This is true of every turn that ends.
spec fn has_had_its_minimum(controller: Controller, now: Duration) -> Bool {
  now.micros() - controller.stage_began.micros()
    >= controller.layout.phases[controller.phase].minimum.micros()
}

// A turn only ends for a reason that applies. So it gets all of its planned time by its clock,
// unless it's spent, cut short or holding up an urgent queue.
spec fn is_true_reason(controller: Controller, now: Duration, reason: Reason) -> Bool {
  phase = controller.layout.phases[controller.phase]
  match reason {
    :thinned_out => is_spent(controller, now) and is_empty(controller, phase)
    :stalled => is_spent(controller, now) and not is_empty(controller, phase)
    :out_of_time => (is_overtime(controller, now) or is_cut_short(controller, now))
      and not is_spent(controller, now)
    :hurried => holds_up_urgent_queue(controller) and not is_spent(controller, now)
  }
}

// A turn is only kept within its planned time, and only extended once that's over. It's never
// extended while it has a lost queue, or holds up an urgent one.
spec fn extends_only_past_the_plan(controller: Controller, now: Duration, action: Action) -> Bool {
  match action {
    :keep(_) => not is_overtime(controller, now)
    :extend(_) => is_overtime(controller, now)
      and not has_lost_queue(controller, controller.layout.phases[controller.phase])
      and not holds_up_urgent_queue(controller)
    :wait | :start(_) | :rest(_) | :end(_) => true
  }
}

// After a request for advice, nobody is held up by a turn that should have ended. That covers a
// turn that has only just started.
spec fn is_not_overdue(controller: Controller) -> Bool {
  if not is_clock_running(controller) { return true }
  now = controller.latest_time
  phase = controller.layout.phases[controller.phase]
  now - controller.clock_began < controller.plan.cycle
    and not is_spent(controller, now)
    and not is_cut_short(controller, now)
    and (if has_lost_queue(controller, phase) { not is_overtime(controller, now) })
    and if holds_up_urgent_queue(controller) { not has_had_its_minimum(controller, now) }
}

// The turn has had its minimum and its gap, and all its queues are empty or stalled. These are sums
// of Durations, so any gap is over once the turn has lasted the longest time that there is.
spec fn is_spent(controller: Controller, now: Duration) -> Bool {
  phase = controller.layout.phases[controller.phase]
  elapsed = now - controller.stage_began
  elapsed >= phase.minimum
    and (every queue in phase.queues {
      not is_occupied(controller, queue) or is_stalled(controller, queue, now)
    })
    and every queue in phase.queues {
      if controller.queues.arrived_at(queue) is some(arrival) {
        elapsed >= arrival - controller.stage_began + phase.gap
      }
    }
}

// The turn's clock has run for its planned time.
spec fn is_overtime(controller: Controller, now: Duration) -> Bool {
  now.micros() - controller.clock_began.micros() >= controller.plan.turns[controller.phase].micros()
}

spec fn is_clock_running(controller: Controller) -> Bool {
  controller.stage is :turn and holds_someone_up(controller)
}

spec fn holds_someone_up(controller: Controller) -> Bool {
  phases = controller.layout.phases
  any phase in phases {
    any queue in phase.queues {
      is_occupied(controller, queue) and not phases[controller.phase].queues.has(queue)
    }
  }
}

// ---- Stalled, lost and urgent queues ----

// A served queue stands still from the call that starts the turn, changes its count or ends its
// loss, and no other call puts that off. Nor does an arrival, if the latest of those was one too.
spec fn times_each_standstill(before: Controller, after: Controller, is_arrival: Bool) -> Bool {
  every queue: Text {
    if is_watched(after, queue) {
      is_unchanged = is_watched(before, queue) and after.waiting(queue) == before.waiting(queue)
      was_joined = before.queues.was_joined(queue)
      stands_still = is_unchanged or (is_arrival and was_joined)
      after.queues.still_since(queue)
          == if stands_still { before.queues.still_since(queue) } else { some(after.latest_time) }
        and after.queues.was_joined(queue) == if is_unchanged { was_joined } else { is_arrival }
    }
  }
}

spec fn is_stalled(controller: Controller, queue: Text, now: Duration) -> Bool {
  is_watched(controller, queue)
    and is_occupied(controller, queue)
    and controller.layout.phases[controller.phase].stall_time is some(stall_time)
    and controller.queues.still_since(queue) is some(since)
    and now.micros() - since.micros() >= stall_time.micros()
}

// It's being served and isn't lost, so it could stall.
spec fn is_watched(controller: Controller, queue: Text) -> Bool {
  is_served(controller, queue) and controller.is_lost(queue) == false
}

// The turn has a lost queue, and its clock has run for the margin. Each of its queues is empty or
// stalled, or else is lost and had caught up a margin ago.
spec fn is_cut_short(controller: Controller, now: Duration) -> Bool {
  phase = controller.layout.phases[controller.phase]
  margin = phase.minimum + controller.plan.changeovers[controller.phase] / 2
  has_lost_queue(controller, phase)
    and now - controller.clock_began >= margin
    and every queue in phase.queues {
      not is_occupied(controller, queue)
        or is_stalled(controller, queue, now)
        or controller.queues.has_caught_up(queue, controller.stage_began, now - margin)
    }
}

spec fn has_lost_queue(controller: Controller, phase: Phase) -> Bool {
  any queue in phase.queues { controller.is_lost(queue) == true }
}

// This queue is urgent, and nothing else that the reports have said has changed.
spec fn marks_one_queue(before: Controller, after: Controller, queue: Str) -> Bool {
  after.is_urgent(queue) == true and every other: Text {
    after.queues.has_same_reports(before.queues, other)
      and (other == queue or after.is_urgent(other) == before.is_urgent(other))
  }
}

// No queue becomes urgent, and one stops being so just when it empties or a turn starts to serve
// it.
spec fn keeps_each_mark(before: Controller, after: Controller) -> Bool {
  every queue: Text {
    (after.is_urgent(queue) == true)
      == (before.is_urgent(queue) == true
        and is_occupied(after, queue)
        and not is_served(after, queue))
  }
}

spec fn holds_up_urgent_queue(controller: Controller) -> Bool {
  any queue: Text {
    controller.is_urgent(queue) == true
      and not controller.layout.phases[controller.phase].queues.has(queue)
  }
}

// ---- What the advice tells you ----

spec fn describes_the_turn(controller: Controller, now: Duration, usage: Usage) -> Bool {
  usage.planned == controller.plan.turns[controller.phase]
    and usage.length == now - controller.stage_began
    and usage.rested == controller.clock_began - controller.stage_began
}

spec fn lists_the_stalled(controller: Controller, now: Duration, listed: [Text]) -> Bool {
  every queue: Text { listed.has(queue) == is_stalled(controller, queue, now) }
}

// A caller who sleeps until `until` is woken as a changeover ends, and before a turn's clock
// outlasts the cycle. If the turn holds up an urgent queue, it's woken as the minimum ends. Only a
// rest, which holds nobody up, lets it sleep for good.
spec fn wakes_in_time(after: Controller, advice: Advice) -> Bool {
  until = advice.until else return advice.action is :rest(_)
  match after.stage {
    :changeover(length) => until == after.stage_began + length
    :turn => advice.action is not :rest(_)
      and after.latest_time <= until <= after.clock_began + after.plan.cycle
      and if holds_up_urgent_queue(after) {
        until == after.stage_began + after.layout.phases[after.phase].minimum
      }
  }
}

// ---- Plans ----

// The plan is made anew just when the order goes back around the list. This is the only place where
// it may change, so a turn ends under the plan that it started with.
spec fn replans_between_cycles(before: Controller, ending: Ending, after: Controller) -> Bool {
  if ending.next < ending.phase {
    is_planned_from_loads(after)
  } else {
    identical(after.plan, before.plan)
  }
}

// These are the loads that Controller.load reports.
spec fn is_planned_from_loads(controller: Controller) -> Bool {
  suits(controller.plan, controller.layout, controller.histories.map(history => history.load))
}

// That includes the loads that the next plan will be made from, and the time that's left unused.
spec fn is_same_plan(before: Controller, after: Controller) -> Bool {
  identical(after.plan, before.plan) and identical(after.histories, before.histories)
}

// ---- Calls ----

// Nobody is waiting, there's no load, and nobody will be served until any changeover to the first
// phase has passed. Every phase counts as having ended a turn at time zero.
spec fn is_fresh(controller: Controller) -> Bool {
  phases = controller.layout.phases
  controller.phase == 0
    and controller.stage_began == 0s
    and controller.latest_time == 0s
    and (every queue: Text {
      not is_occupied(controller, queue) and controller.queues.arrived_at(queue) is none
    })
    and (every history in controller.histories { history.load == 0 })
    and (every time in controller.turn_ended { time == 0s })
    and is_planned_from_loads(controller)
    and controller.stage is :changeover(length)
    and every from in 1..phases.size { length >= time_to_change(phases[from], 0) }
}

spec fn changes_one_count(before: Controller, after: Controller, queue: Str, change: Int) -> Bool {
  before.waiting(queue) is some(was)
    and after.waiting(queue) is some(count)
    and count == was + change
    and after.is_lost(queue) == false
    and leaves_other_queues(before, after, queue)
}

spec fn leaves_other_queues(before: Controller, after: Controller, queue: Str) -> Bool {
  every other: Text {
    other == queue or after.queues.has_same_reports(before.queues, other)
  }
}

spec fn is_same_stage(before: Controller, after: Controller) -> Bool {
  has_begun(after, before.phase, before.stage, before.stage_began)
}

// ---- Terms that several groups use ----

spec fn has_begun(controller: Controller, phase: Size, stage: Stage, time: Duration) -> Bool {
  controller.phase == phase and controller.stage == stage and controller.stage_began == time
}

spec fn is_served(controller: Controller, queue: Str) -> Bool {
  controller.stage is :turn and controller.layout.phases[controller.phase].queues.has(queue)
}

spec fn is_empty(controller: Controller, phase: Phase) -> Bool {
  every queue in phase.queues { not is_occupied(controller, queue) }
}

spec fn is_occupied(controller: Controller, queue: Text) -> Bool {
  controller.waiting(queue) is some(count) and count > 0
}

spec fn has_queue(phases: [Phase], queue: Str) -> Bool {
  any phase in phases { phase.queues.has(queue) }
}
