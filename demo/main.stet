// A day at a simulated junction, where a side road and a works gate meet a main road. To drive real
// signals, keep `Junction.follow` and report cars from your detectors.

import random
import turns { Action, Controller, Phase }
import unicode

const roads: List<Text> = ["north", "south", "side", "gate"]

const phases: List<Phase> = [
  Phase { queues: ["north", "south"], minimum: 10s, changeover: 5s, gap: 3s, must_clear: true },
  Phase { queues: ["side"], minimum: 6s, changeover: 5s, gap: 3s, must_clear: true },
  // Trucks from the gate take longer to clear the junction.
  Phase { queues: ["gate"], minimum: 6s, changeover: 7s, gap: 3s, must_clear: true },
]

// A green light lets one car leave each queue this often.
const headway = 2s

data Period { name: Text, length: Duration, cars_per_hour: [Int; 4] }

const day: List<Period> = [
  Period { name: "night", length: 6h, cars_per_hour: [40, 40, 15, 2] },
  Period { name: "morning rush", length: 2h, cars_per_hour: [950, 500, 220, 40] },
  Period { name: "midday", length: 7h, cars_per_hour: [400, 400, 200, 30] },
  Period { name: "shift change", length: 1h, cars_per_hour: [400, 400, 200, 550] },
  Period { name: "match ends", length: 1h, cars_per_hour: [300, 300, 900, 10] },
  Period { name: "evening", length: 7h, cars_per_hour: [150, 150, 60, 5] },
]

data Tally {
  cars: Size = 0,
  waited: Duration = 0s,
  thinned_out: Size = 0,
  extended: Size = 0,
  skipped: Size = 0,
}

type Junction {
  controller: Controller,
  now: Duration = 0s,
  // The phase whose lights are green, and when they changed.
  green: Size? = none,
  green_since: Duration = 0s,
  was_extended: Bool = false,
  tally: Tally = Tally {},
}

fn Junction.follow(edit self, action: Action) {
  match action {
    :start(phase) => {
      @green = phase
      @green_since = @now
    }
    :end(ending) => {
      @green = none
      @tally.skipped += ending.skipped.size
      if ending.reason == :thinned_out { @tally.thinned_out += 1 }
      if @was_extended { @tally.extended += 1 }
      @was_extended = false
    }
    :extend(_) => @was_extended = true
    :wait | :keep(_) | :rest(_) => {}
  }
}

fn Junction.run_one_second(edit self, period: Period, edit rng: random.Rng) {
  @now += 1s
  for at, road in roads {
    is_green = @green is some(phase) and phases[phase].queues.has(road)
    if is_green and (@now - @green_since) % headway == 0s and @queue_size(road) > 0 {
      @controller.depart(road, @now)
    }

    if rng.below(3600) < period.cars_per_hour[at] {
      @controller.arrive(road, @now)
      @tally.cars += 1
    }

    @tally.waited += @queue_size(road) * 1s
  }

  @follow(@controller.advance(@now).action)
}

fn Junction.queue_size(self, road: Str) -> Size {
  @controller.waiting(road) else panic("every road is in a phase")
}

fn Junction.summary(self, period: Period) -> List<Text> {
  plan = @controller.plan
  [
    period.name,
    "{@tally.cars}",
    seconds(plan.cycle),
    plan.turns.map(turn => seconds(turn).pad_start(4)).join(" "),
    "{@tally.thinned_out}",
    "{@tally.extended}",
    "{@tally.skipped}",
    seconds(@tally.waited / @tally.cars),
  ]
}

fn seconds(time: Duration) -> Text { "{time.float_seconds().round()}s" }

fn main() {
  var junction = Junction { controller: Controller.new(phases, longest_cycle: 120s) }
  var rng = random.new(1)
  var rows: List<List<Text>> = [
    ["", "cars", "cycle", "main side gate", "thinned out", "extended", "skipped", "mean wait"],
  ]

  for period in day {
    junction.tally = Tally {}
    for _ in 0..period.length.seconds() { junction.run_one_second(period, edit rng) }
    rows.push(junction.summary(period))
  }

  alignments = rows[0].map(title => if title.is_empty() { unicode.Align.left } else { :right })
  Console.print("The plan at the end of each period, and what became of the period's turns:\n")
  Console.print(unicode.format_table(rows, alignments).trim_end())
}
