// Chooses whose turn is next.

must only panic explicitly

pub data Choice { next: Size, skipped: List<Size> }

// Goes around the phases after the current one, and stops at the first that has someone waiting.
pub fn choose_next(is_waiting: [Bool], current: Size) -> Choice? {
  require current < is_waiting.size

  claim if result is some(choice) {
    choice.next < is_waiting.size
      and choice.next != current
      and is_waiting[choice.next]
      and every phase in 0..is_waiting.size {
        if lies_between(current, phase, choice.next) { not is_waiting[phase] }
      }
  } else {
    every phase in 0..is_waiting.size { phase == current or not is_waiting[phase] }
  }

  claim if result is some(choice) {
    is_passed_over(choice.skipped, current, choice.next, is_waiting.size)
      and every phase in choice.skipped { phase < is_waiting.size and not is_waiting[phase] }
  }

  var skipped = List<Size>()
  for phase in current + 1..is_waiting.size {
    if is_waiting[phase] { return Choice { next: phase, skipped } }
    skipped.push(phase)
  }

  for phase in 0..current {
    if is_waiting[phase] { return Choice { next: phase, skipped } }
    skipped.push(phase)
  }

  none
}

// Whether going around from one phase to another passes over this one.
pub spec fn lies_between(from: Int, phase: Int, to: Int) -> Bool {
  if from < to { from < phase < to } else { phase > from or phase < to }
}

// The list has just the phases between these two, once each and in the order that they're passed.
pub spec fn is_passed_over(list: [Size], from: Int, to: Int, phase_count: Int) -> Bool {
  list.size == steps_between(from, to, phase_count) - 1 and every at, phase in list {
    phase < phase_count and steps_between(from, phase, phase_count) == at + 1
  }
}

// How many places around the order one phase comes after another. It's 0 for the same phase.
pub spec fn steps_between(from: Int, to: Int, phase_count: Int) -> Int {
  if from <= to { to - from } else { to + phase_count - from }
}
