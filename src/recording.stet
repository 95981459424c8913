// A session, with what the animal was doing at every moment of it and at each spike.
import ./arena { Arena }
import ./span { Span, Time }
import ./tracking { Activity, Sample }

pub data Step { span: Span, activity: Activity }
pub data Spike { time: Time, activity: Activity }

pub type Recording {
  pub readonly box: Arena,
  pub readonly session: Span,
  pub readonly steps: List<Step>,
  pub readonly spikes: List<Spike>,
}
  claim fills(@steps, @session)
  claim in_order(@spikes)
  // Nothing is mapped in a place that isn't the arena's.
  claim every step in @steps { tracking.only_moves_on_floor(step.activity, @box) }
  claim every spike in @spikes { tracking.only_moves_on_floor(spike.activity, @box) }
  // Every spike can be reached by a window.
  claim every spike in @spikes { @session.has(spike.time) }
  // A spike is excluded exactly when its moment is, and is otherwise put in the same place.
  claim every spike in @spikes {
    every step in @steps {
      if step.span.has(spike.time) { spike.activity == step.activity }
    }
  }

// Each moment of the span is in exactly one of the steps.
pub spec fn fills(steps: [Step], whole: Span) -> Bool {
  steps.size > 0
    and steps[0].span.start == whole.start
    and steps[steps.size - 1].span.end == whole.end
    and every i in 1..steps.size { steps[i - 1].span.end == steps[i].span.start }
    and every j in 0..steps.size {
      every i in 0..j { steps[i].span.end <= steps[j].span.start }
    }
}

pub spec fn in_order(spikes: [Spike]) -> Bool {
  every j in 0..spikes.size {
    every i in 0..j { spikes[i].time <= spikes[j].time }
  }
}

spec fn is_step(steps: [Step], at: Int, from: Sample, to: Sample, activity: Activity) -> Bool {
  0 <= at < steps.size
    and steps[at].span.start == from.time
    and steps[at].span.end == to.time
    and steps[at].activity == activity
}

spec fn steps_before(session: Span, samples: [Sample]) -> Int {
  if samples.size > 0 and session.start < samples[0].time { 1 } else { 0 }
}

// The session runs from the first sample or spike to the last. Tracking is lost in any part of it
// that's before or after the samples. The spikes may be in any order.
pub fn Recording.new(
  box: Arena,
  samples: [Sample],
  spike_times: [Time],
  min_speed: F64,
) -> Recording {
  require samples.size >= 2
  require every i in 1..samples.size { samples[i - 1].time < samples[i].time }

  // No spike is dropped or made up.
  claim is_permutation(result.spikes.map(spike => spike.time), spike_times)

  // The time between each two samples has the activity that was found for it.
  spec found = tracking.activities(samples, box, min_speed)
  claim every at, activity in found {
    is_step(
      result.steps,
      at + steps_before(result.session, samples),
      samples[at],
      samples[at + 1],
      activity,
    )
  }

  times = spike_times.sorted()
  tracked = Span { start: samples[0].time, end: samples[samples.size - 1].time }
  var steps = List<Step>()
  if times.first() is some(first) and first < tracked.start {
    steps.push(Step { span: Span { start: first, end: tracked.start }, activity: :lost })
  }

  spec first_steps = steps
  for at, activity in tracking.activities(samples, box, min_speed) {
    invariant steps.size == first_steps.size + at and steps[..first_steps.size] == first_steps
    invariant every done in 0..at {
      is_step(steps, first_steps.size + done, samples[done], samples[done + 1], found[done])
    }

    span = Span { start: samples[at].time, end: samples[at + 1].time }
    steps.push(Step { span, activity })
  }

  if times.last() is some(last) and last >= tracked.end {
    steps.push(Step { span: Span { start: tracked.end, end: last + 1 }, activity: :lost })
  }

  session = Span { start: steps[0].span.start, end: steps[steps.size - 1].span.end }
  spikes = times.map(time => Spike { time, activity: activity_at(steps, time) })
  Recording { box, session, steps, spikes }
}

fn activity_at(steps: [Step], time: Time) -> Activity {
  steps[steps.partition_point(step => step.span.end <= time)].activity
}

// Returns the steps that have some of their time in the window.
pub fn Recording.steps_in(self, window: Span) -> [Step] {
  claim result
    == @steps.filter(step => step.span.end > window.start and step.span.start < window.end)
  claim if @session.covers(window) {
    result.size > 0
      and result[0].span.has(window.start)
      and result[result.size - 1].span.has(window.end - 1)
      and every i in 1..result.size { result[i - 1].span.end == result[i].span.start }
  }

  first = @steps.partition_point(step => step.span.end <= window.start)
  end = @steps.partition_point(step => step.span.start < window.end)
  @steps[first..end]
}

pub fn Recording.spikes_in(self, window: Span) -> [Spike] {
  claim result == @spikes.filter(spike => window.has(spike.time))

  first = @spikes.partition_point(spike => spike.time < window.start)
  end = @spikes.partition_point(spike => spike.time < window.end)
  @spikes[first..end]
}
