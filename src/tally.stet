// Accounts for every spike and every moment in a window.
import ./arena { Arena }
import ./recording { Recording, Spike, Step }
import ./span { Span, second }
import ./tracking { Activity }

// Spikes or microseconds, by what became of them. `by_place` has those that are on the map.
pub data Counts { by_place: List<Size>, lost: Size = 0, still: Size = 0 }

pub fn Counts.mapped(self) -> Int { @by_place.sum() }

pub data Tally { spikes: Counts, time: Counts } where spikes.by_place.size == time.by_place.size

pub spec fn is_all_on_floor(counts: Counts, box: Arena) -> Bool {
  counts.by_place.size == box.place_count()
    and every place, count in counts.by_place { box.is_floor(place) or count == 0 }
}

pub fn Tally.of(recorded: Recording, window: Span) -> Tally {
  claim is_all_on_floor(result.spikes, recorded.box) and is_all_on_floor(result.time, recorded.box)

  Tally { spikes: count_spikes(recorded, window), time: count_time(recorded, window) }
}

spec fn is_in_place(activity: Activity, box: Arena, place: Int) -> Bool {
  activity is :moving(spot) and box.place(spot) == place
}

fn count_spikes(recorded: Recording, window: Span) -> Counts {
  spec inside = recorded.spikes.filter(spike => window.has(spike.time))

  // Every spike in the window is counted once.
  claim result.by_place.sum() + result.lost + result.still == inside.size
  claim result.lost == inside.count(spike => spike.activity is :lost)
  claim result.still == inside.count(spike => spike.activity is :still(_))
  claim result.by_place.size == recorded.box.place_count()
  claim every place, count in result.by_place {
    count == inside.count(spike => is_in_place(spike.activity, recorded.box, place))
  }

  var counts = Counts.empty(recorded.box)
  for spike in recorded.spikes_in(window) { counts.add(recorded.box, spike.activity, 1) }
  counts
}

// A mapped spike that comes this long after the one before it, or longer, begins a new burst.
const burst_gap = second / 100

// A burst says no more about where a cell fires than one spike does, so chance is judged by this
// count. A lone spike is a burst of one.
pub fn count_bursts(recorded: Recording, window: Span) -> Int {
  mapped = recorded.spikes_in(window).filter(spike => spike.activity is :moving(_))
  var bursts = 0
  for at, spike in mapped {
    if at == 0 or spike.time - mapped[at - 1].time >= burst_gap { bursts += 1 }
  }

  bursts
}

// How much of the window this step takes up.
spec fn time_in(step: Step, window: Span) -> Int {
  max(min(step.span.end, window.end) - max(step.span.start, window.start), 0)
}

spec fn time_in_place(step: Step, window: Span, box: Arena, place: Int) -> Int {
  if is_in_place(step.activity, box, place) { time_in(step, window) } else { 0 }
}

spec fn time_lost(step: Step, window: Span) -> Int {
  if step.activity is :lost { time_in(step, window) } else { 0 }
}

spec fn time_still(step: Step, window: Span) -> Int {
  if step.activity is :still(_) { time_in(step, window) } else { 0 }
}

fn count_time(recorded: Recording, window: Span) -> Counts {
  // Every moment of the window is counted once.
  claim if recorded.session.covers(window) {
    result.by_place.sum() + result.lost + result.still == window.end - window.start
  }

  claim result.lost == recorded.steps.sum(step => time_lost(step, window))
  claim result.still == recorded.steps.sum(step => time_still(step, window))
  claim result.by_place.size == recorded.box.place_count()
  claim every place, time in result.by_place {
    time == recorded.steps.sum(step => time_in_place(step, window, recorded.box, place))
  }

  steps = recorded.steps_in(window)
  var counts = Counts.empty(recorded.box)
  for at, step in steps {
    invariant if recorded.session.covers(window) {
      counts.by_place.sum() + counts.lost + counts.still
        == if at == 0 { 0 } else { min(steps[at - 1].span.end, window.end) - window.start }
    }

    invariant counts.lost == steps[..at].sum(done => time_lost(done, window))
    invariant counts.still == steps[..at].sum(done => time_still(done, window))
    invariant every place, time in counts.by_place {
      time == steps[..at].sum(done => time_in_place(done, window, recorded.box, place))
    }

    counts.add(recorded.box, step.activity, step.span.overlap(window))
  }

  counts
}

fn Counts.empty(box: Arena) -> Counts { Counts { by_place: List.filled(box.place_count(), 0) } }

// Spikes and time both go through here, so they're excluded by one rule.
fn Counts.add(edit self, box: Arena, activity: Activity, amount: Size) {
  match activity {
    :lost => @lost += amount
    :still(_) => @still += amount
    :moving(spot) => @by_place[box.place(spot)] += amount
  }
}
