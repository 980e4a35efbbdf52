// Compiles sequential, parallel and staggered animations into CSS keyframes.

pub module

must only panic explicitly

import ./src/change as changes
import ./src/checks { checked_property, checked_selector, checked_value }
import ./src/clashes
import ./src/containment
import ./src/easing as easings
import ./src/percent { longest_total }
import ./src/printer
import ./src/problem { most_repeated_changes }
import ./src/restart
import ./src/reversal
import ./src/sheet { Sheet }
import ./src/syntax
import ./src/track as tracks

pub type Change = changes.Change
pub type Easing = easings.Easing
pub type CurveX = easings.CurveX
pub type CurveY = easings.CurveY
pub type StepCount = easings.StepCount
pub type Track = tracks.Track
pub type Stop = tracks.Stop
pub type Repeat = printer.Repeat
pub type PlayCount = printer.PlayCount
pub type Problem = problem.Problem
pub type Place = problem.Place

// Changes at their absolute times. Any timeline can be a step in a larger one.
pub type Timeline { pub readonly changes: List<Change>, pub readonly duration: Duration }
  claim 0s <= @duration <= longest_total
  claim every placed in @changes { placed.end <= @duration }
  claim every placed in @changes { placed.is_contained() }

// Changes a property of the element that a CSS selector names. With `from: none`, it starts from
// where the property's last change ended.
pub fn change(
  element: Str,
  property: Str,
  from: Str?,
  to: Str,
  duration: Duration,
  easing: Easing = :ease,
) -> Timeline fails Problem {
  claim succeeds
    == (0s < duration <= longest_total
      and (checked_selector(element) succeeds)
      and (checked_property(property) succeeds)
      and (if from is some(value) { checked_value(value) succeeds } else { true })
      and (checked_value(to) succeeds))

  claim if succeeds {
    result.duration == duration
      and result.changes is [only]
      and only.start == 0s
      and only.end == duration
      and identical(only.easing, easing)
  }

  claim if succeeds and result.changes is [only] {
    only.element == checked_selector(element)
      and only.property == checked_property(property)
      and only.to == checked_value(to)
      and if from is some(value) {
        only.from is some(kept) and kept == checked_value(value)
      } else {
        only.from is none
      }
  }

  if duration <= 0s { fail :duration_not_positive(duration) }
  if duration > longest_total { fail :too_long }

  only = Change {
    element: checked_selector(element),
    property: checked_property(property),
    from: from.map(value => checked_value(value)),
    to: checked_value(to),
    easing,
    start: 0s,
    end: duration,
  }

  Timeline { changes: [only], duration }
}

// Lets time pass with nothing changing.
pub fn pause(duration: Duration) -> Timeline fails Problem {
  claim succeeds == (0s <= duration <= longest_total)
  claim if succeeds { result.duration == duration and result.changes.is_empty() }

  if duration < 0s { fail :negative_wait(duration) }
  if duration > longest_total { fail :too_long }

  Timeline { changes: [], duration }
}

// Starts each step when the one before it ends.
pub fn sequence(steps: [Timeline]) -> Timeline fails Problem {
  claim succeeds == (micros_in(steps) <= longest_total.micros())
  claim if succeeds {
    result.duration.micros() == micros_in(steps)
      and result.changes.size == changes_in(steps)
      and every i, step in steps {
        result.plays(step, changes_in(steps[..i]), micros_in(steps[..i]))
      }
  }

  var whole = pause(0s)
  for index, step in steps {
    invariant whole.duration.micros() == micros_in(steps[..index])

    whole.add(step, offset: whole.duration)
  }

  whole
}

// Starts all the steps at once, and lasts as long as the longest.
pub fn parallel(steps: [Timeline]) -> Timeline fails Problem {
  claim succeeds
  claim if succeeds {
    result.changes.size == changes_in(steps)
      and every i, step in steps { result.plays(step, changes_in(steps[..i]), 0) }
  }

  claim if succeeds { result.duration.micros() == last_end(0s, steps) }

  stagger(0s, steps)
}

// Starts each step one gap after the one before it starts, and lasts until all have ended.
pub fn stagger(gap: Duration, steps: [Timeline]) -> Timeline fails Problem {
  claim succeeds == (gap >= 0s and last_end(gap, steps) <= longest_total.micros())
  claim if succeeds {
    result.changes.size == changes_in(steps)
      and every i, step in steps { result.plays(step, changes_in(steps[..i]), gap.micros() * i) }
  }

  claim if succeeds { result.duration.micros() == last_end(gap, steps) }

  if gap < 0s { fail :negative_wait(gap) }

  var whole = pause(0s)
  for index, step in steps {
    invariant whole.duration.micros() == last_end(gap, steps[..index])

    whole.add(step, offset: gap * index)
  }

  whole
}

// Plays a step backward, pauses included. Each change's values are swapped, and its easing is
// mirrored.
pub fn reverse(step: Timeline) -> Timeline fails Problem {
  claim succeeds == tracks.have_start_values(step.changes)
  claim succeeds or fails :no_start_value(_)
  claim if succeeds {
    result.duration == step.duration
      and reversal.are_mirrored(result.changes, step.changes, step.duration)
  }

  Timeline { changes: reversal.mirror_all(step.changes, step.duration), duration: step.duration }
}

// Plays a step a number of times, each one gap after the one before it ends. If a property would
// have to jump just as a play ends, its last change in that play ends 0.1ms early.
pub fn repeat(step: Timeline, count: Int, gap: Duration = 0s) -> Timeline fails Problem {
  spec period = step.duration.micros() + gap.micros()
  spec size = step.changes.size

  claim succeeds == plays_fit(step, count, gap)
  claim if succeeds {
    result.duration.micros() == micros_in_plays(step, count, gap)
      and result.changes.size == size * count
      and result.plays(step, size * (count - 1), period * (count - 1))
  }

  claim if succeeds and tracks.never_collide(step.changes) {
    every play in 0..count - 1 { result.replays(step, size * play, period * play, gap) }
  }

  var whole = pause(duration_of_plays(step, count, gap))
  if step.changes.is_empty() { return whole }

  cut = Timeline { ..step, changes: restart.make_room(step.changes, step.duration) }
  for play in 0..count {
    invariant whole.duration.micros() == micros_in_plays(step, count, gap)
    invariant whole.changes.size == size * play
    invariant every done in 0..play {
      whole.plays(
        if gap == 0s and done < count - 1 { cut } else { step },
        size * done,
        period * done,
      )
    }

    is_followed_at_once = gap == 0s and play < count - 1
    whole.add(if is_followed_at_once { cut } else { step }, offset: (step.duration + gap) * play)
  }

  whole
}

// Plays a step forward, then reversed, and so on, so a count of 2 is there and back. Each play
// starts one gap after the one before it ends.
pub fn back_and_forth(step: Timeline, count: Int, gap: Duration = 0s) -> Timeline fails Problem {
  spec period = step.duration.micros() + gap.micros()
  spec size = step.changes.size

  claim succeeds
    == (plays_fit(step, count, gap) and (count == 1 or tracks.have_start_values(step.changes)))
  claim if succeeds {
    result.duration.micros() == micros_in_plays(step, count, gap)
      and result.changes.size == size * count
  }

  claim if succeeds {
    every play in 0..count {
      play % 2 == 1 or result.plays(step, size * play, period * play)
    }
  }

  claim if succeeds and reverse(step) returns reversed {
    every play in 0..count {
      play % 2 == 0 or result.plays(reversed, size * play, period * play)
    }
  }

  var whole = pause(duration_of_plays(step, count, gap))
  if step.changes.is_empty() { return whole }
  if count == 1 { return step }

  backward = reverse(step)
  for play in 0..count {
    invariant whole.duration.micros() == micros_in_plays(step, count, gap)
    invariant whole.changes.size == size * play
    invariant every done in 0..play {
      whole.plays(if done % 2 == 0 { step } else { backward }, size * done, period * done)
    }

    whole.add(if play % 2 == 0 { step } else { backward }, offset: (step.duration + gap) * play)
  }

  whole
}

// Returns how long a step's plays last, or refuses them before any of them is built.
fn duration_of_plays(step: Timeline, count: Int, gap: Duration) -> Duration fails Problem {
  claim succeeds == plays_fit(step, count, gap)
  claim if succeeds { result.micros() == micros_in_plays(step, count, gap) }

  if count < 1 { fail :count_not_positive(count) }
  if gap < 0s { fail :negative_wait(gap) }

  duration = step.duration * count + gap * (count - 1)
  if duration > longest_total { fail :too_long }
  if step.changes.size > most_repeated_changes / count { fail :too_many_changes }

  duration
}

// Starts a step at an offset from the start of this timeline, which grows if it has to.
pub fn Timeline.add(edit self, step: Timeline, offset: Duration) fails Problem {
  claim succeeds == (0s <= offset <= longest_total - step.duration)
  claim if fails { identical(self, old self) }
  claim if succeeds {
    @duration == max(old @duration, offset + step.duration)
      and @changes.size == old @changes.size + step.changes.size
      and identical(@changes[..old @changes.size], old @changes)
      and @plays(step, old @changes.size, offset.micros())
  }

  if offset < 0s { fail :negative_wait(offset) }
  if offset > longest_total - step.duration { fail :too_long }

  @duration = max(@duration, offset + step.duration)
  @changes.append(step.changes.map(placed => delayed(placed, offset)))
}

fn delayed(placed: Change, delay: Duration) -> Change {
  proved require 0s <= delay <= longest_total - placed.end

  Change { ..placed, start: placed.start + delay, end: placed.end + delay }
}

// Returns a track for each property of each element, in the order that they were first mentioned.
// Every track spans the whole timeline.
pub fn Timeline.tracks(self) -> List<Track> fails Problem {
  claim succeeds == @is_sound()
  claim if succeeds {
    every track in result { tracks.increase_from_zero_to(@duration, track.stops) }
  }

  claim if succeeds { tracks.never_collide(@changes) }
  claim if succeeds {
    every placed in @changes {
      any track in result { track.plays(placed) }
    }
  }

  claim if succeeds {
    every track in result { track.holds_between(@changes) }
  }

  claim if succeeds {
    every track in result { track.waits_for_first_of(@changes) }
  }

  claim if succeeds { tracks.are_distinct(result) }
  claim if succeeds {
    every track in result { track.is_contained() }
  }

  built = tracks.build(@changes, @duration)
  clashes.refuse_clashes(built)
  built
}

// Returns a style sheet that plays the timeline. Its @keyframes rules are called NAME-1, NAME-2 and
// so on, so each timeline on a page needs a name of its own. `decimals` shortens its percentages
// to that many, except where a stop needs more to stay apart from another or within 8ms of its
// time.
pub fn Timeline.css(self, name: Str, repeat: Repeat = :times(1), decimals: Int? = none) -> Text
    fails Problem {
  claim succeeds == (syntax.is_identifier(name) and (decimals else 0) >= 0 and @is_sound())
  claim if succeeds { containment.is_one_word(name) }
  claim if succeeds and @changes.is_empty() { result == "" }
  claim if succeeds and not @changes.is_empty() {
    any written: Sheet {
      written.plays(@tracks(), @duration, decimals)
        and written.is_contained()
        and result == printer.sheet_text(written, name, repeat)
    }
  }

  if not syntax.is_identifier(name) { fail :bad_name(name) }
  if decimals is some(wanted) and wanted < 0 { fail :negative_decimals(wanted) }
  if @changes.is_empty() { return "" }

  printer.print(Sheet.new(@tracks(), @duration, decimals), name, repeat)
}

// Composing can't hide an overlap, even between changes that are equal in every way.
pub proof fn no_step_plays_beside_itself(step: Timeline) {
  require not step.changes.is_empty()

  claim if parallel([step, step]) returns both { not both.is_sound() }
}

// Reversing neither hides a flaw nor makes one.
pub proof fn a_reverse_is_as_sound_as_its_step(step: Timeline) {
  claim if reverse(step) returns backward { backward.is_sound() == step.is_sound() }
}

// A change that ends early can't hide a conflict, since the final play is whole.
pub proof fn a_repeat_hides_no_conflict(step: Timeline, count: Int, gap: Duration) {
  require step.has_conflict()

  claim if repeat(step, count, gap) returns whole { not whole.is_sound() }
}

pub proof fn back_and_forth_hides_no_flaw(step: Timeline, count: Int, gap: Duration) {
  claim if back_and_forth(step, count, gap) returns whole {
    step.is_sound() or not whole.is_sound()
  }
}

// Whether keyframes can play this timeline.
spec fn Timeline.is_sound(self) -> Bool { tracks.are_playable(@changes) and not @has_clash() }

// Whether this timeline has an overlap, two values at once or a clash.
spec fn Timeline.has_conflict(self) -> Bool {
  not tracks.never_collide(@changes) or not tracks.agree_where_they_touch(@changes) or @has_clash()
}

spec fn Timeline.has_clash(self) -> Bool {
  any a in @changes {
    any b in @changes {
      a.element == b.element and clashes.clash(a.property, b.property)
    }
  }
}

// Whether this timeline's changes, from an index on, are a step's, later by some microseconds. Each
// has an index of its own, so two equal changes can't be kept as one.
spec fn Timeline.plays(self, step: Timeline, index: Int, micros: Int) -> Bool {
  0 <= index <= @changes.size - step.changes.size and every i, original in step.changes {
    @changes[index + i].is_delayed(original, micros, cut: 0)
  }
}

// The same, for a play of a repeat that another play follows, where a restart can end a change
// early.
spec fn Timeline.replays(self, step: Timeline, index: Int, micros: Int, gap: Duration) -> Bool {
  0 <= index <= @changes.size - step.changes.size and every i, original in step.changes {
    cut = if gap == 0s { restart.micros_cut(original, step.changes, step.duration) } else { 0 }
    @changes[index + i].is_delayed(original, micros, cut)
  }
}

spec fn plays_fit(step: Timeline, count: Int, gap: Duration) -> Bool {
  count >= 1
    and gap >= 0s
    and micros_in_plays(step, count, gap) <= longest_total.micros()
    and step.changes.size * count <= 1_000_000
}

spec fn micros_in_plays(step: Timeline, count: Int, gap: Duration) -> Int {
  step.duration.micros() * count + gap.micros() * (count - 1)
}

spec fn changes_in(steps: [Timeline]) -> Int { steps.sum(step => step.changes.size) }

spec fn micros_in(steps: [Timeline]) -> Int { steps.sum(step => step.duration.micros()) }

// The microsecond by which all of a stagger's steps have ended.
spec fn last_end(gap: Duration, steps: [Timeline]) -> Int {
  last = steps.last() else return 0
  earlier = steps[..steps.size - 1]
  max(last_end(gap, earlier), gap.micros() * earlier.size + last.duration.micros())
}
