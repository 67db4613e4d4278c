// The bytes that each input sent in each slot, and running totals that give any window's bytes.

// The slots from `start` up to, but not including, `end`.
pub data Span { start: Size, end: Size } where start < end

pub fn Span.slots(self) -> Size { @end - @start }

// The longest runs of true.
pub fn runs(flags: [Bool]) -> List<Span> {
  claim every t in 0..flags.size {
    if flags[t] {
      any span in result { span.start <= t < span.end }
    }
  }

  claim every span in result { is_run(flags, span) }
  claim every i in 1..result.size { result[i - 1].end < result[i].start }

  var spans = List<Span>(), start: Size = 0
  for t, is_set in flags {
    invariant start <= t and (start == 0 or not flags[start - 1])
    invariant every done in 0..start {
      if flags[done] {
        any span in spans { span.start <= done < span.end }
      }
    }

    if is_set { continue }
    if start < t { spans.push(Span { start, end: t }) }
    start = t + 1
  }

  if start < flags.size { spans.push(Span { start, end: flags.size }) }
  spans
}

pub spec fn is_run(flags: [Bool], span: Span) -> Bool {
  span.end <= flags.size
    and (span.start == 0 or not flags[span.start - 1])
    and (span.end == flags.size or not flags[span.end])
    and every t in span.start..span.end { flags[t] }
}

pub data Input { counts: List<u32> }

pub fn Input.bytes(self, span: Span) -> Int {
  require span.end <= @counts.size
  claim result == @counts[span.start..span.end].sum()

  add_up(@counts[span.start..span.end])
}

simd fn add_up(counts: [u32]) -> Int {
  claim result == counts.sum()

  var total = 0
  for count in counts { total += count }
  total
}

// `arrived[t]` is the bytes that all the inputs sent before slot t, so a window's bytes are one
// subtraction, whatever its length.
pub type Traffic { pub readonly inputs: List<Input>, pub readonly arrived: List<Int> }
  claim @arrived.size >= 1
  claim every input in @inputs { input.counts.size == @arrived.size - 1 }
  claim every t in 0..@arrived.size { @arrived[t] == sent(@inputs, 0, t) }

// What these inputs sent in a window, count by count.
pub spec fn sent(inputs: [Input], start: Int, end: Int) -> Int {
  inputs.sum(input => sent_by(input, start, end))
}

pub spec fn sent_by(input: Input, start: Int, end: Int) -> Int {
  if 0 <= start <= end <= input.counts.size { input.counts[start..end].sum() } else { 0 }
}

// What a window holds, given the bytes in each slot.
pub spec fn held(totals: [Int], start: Int, end: Int) -> Int {
  bytes_before(totals, end) - bytes_before(totals, start)
}

pub spec fn bytes_before(totals: [Int], slot: Int) -> Int {
  opaque
  if 0 <= slot <= totals.size { totals[..slot].sum() } else { 0 }
}

pub proof fn slots_add_up(totals: [Int]) {
  claim bytes_before(totals, 0) == 0 and bytes_before(totals, totals.size) == totals.sum()
  claim every t, total in totals {
    bytes_before(totals, t + 1) == bytes_before(totals, t) + total
  }
}

pub proof fn bytes_only_grow(totals: [Int]) {
  require every total in totals { total >= 0 }
  claim every end in 0..=totals.size {
    every start in 0..=end {
      0 <= bytes_before(totals, start) <= bytes_before(totals, end)
    }
  }
}

// Two windows that meet hold the same bytes as the window that spans both.
pub proof fn windows_join(inputs: [Input], start: Int, middle: Int, end: Int) {
  require 0 <= start <= middle <= end, every input in inputs { end <= input.counts.size }
  claim sent(inputs, start, end) == sent(inputs, start, middle) + sent(inputs, middle, end)
}

pub fn Traffic.new(take inputs: List<Input>, slots: Size) -> Traffic {
  require every input in inputs { input.counts.size == slots }
  claim result.inputs == old inputs and result.slots() == slots

  var arrived = List.filled(slots + 1, 0)
  add_up_slots(inputs, edit arrived[1..])

  for t in 1..arrived.size {
    // Those before t are running totals, and the rest are still their own slot's bytes.
    invariant every done in 0..t { arrived[done] == sent(inputs, 0, done) }

    proof windows_join(inputs, 0, t - 1, t)
    arrived[t] += arrived[t - 1]
  }

  Traffic { inputs, arrived }
}

// Adds each slot's counts to its total. Taking four inputs at a time saves most of the stores, and
// most of the tests for overflow.
simd fn add_up_slots(inputs: [Input], edit totals: [Int]) {
  require every input in inputs { input.counts.size == totals.size }
  claim every t in 0..totals.size { totals[t] == (old totals)[t] + sent(inputs, t, t + 1) }

  var done: Size = 0
  while done < inputs.size {
    invariant every t in 0..totals.size {
      totals[t] == (old totals)[t] + sent(inputs[..done], t, t + 1)
    }

    if done + 4 <= inputs.size {
      add_four(inputs[done..done + 4], edit totals)
      done += 4
    } else {
      add_one(inputs[done].counts, edit totals)
      done += 1
    }
  }
}

inline fn add_four(four: [Input], edit totals: [Int]) {
  proved require four.size == 4, every input in four { input.counts.size == totals.size }
  claim every t in 0..totals.size { totals[t] == (old totals)[t] + sent(four, t, t + 1) }

  (a, b, c, d) = (four[0].counts[..], four[1].counts[..], four[2].counts[..], four[3].counts[..])
  for t in 0..totals.size { totals[t] += Int(a[t]) + b[t] + c[t] + d[t] }
}

inline fn add_one(counts: [u32], edit totals: [Int]) {
  proved require counts.size == totals.size
  claim every t in 0..totals.size { totals[t] == (old totals)[t] + counts[t] }

  for t in 0..totals.size { totals[t] += counts[t] }
}

pub fn Traffic.slots(self) -> Size { @arrived.size - 1 }

// This has the counts that the whole has in a span.
pub spec fn Traffic.is_part_of(self, whole: Traffic, span: Span) -> Bool {
  span.end < whole.arrived.size
    and @arrived.size == span.end - span.start + 1
    and @inputs.size == whole.inputs.size
    and every i, input in @inputs { input.counts == whole.inputs[i].counts[span.start..span.end] }
}

// A part's windows are those of the whole, counted from its start.
pub proof fn window_moves(part: Traffic, whole: Traffic, span: Span, start: Int, end: Int) {
  require part.is_part_of(whole, span), 0 <= start <= end < part.arrived.size
  claim every i, input in part.inputs {
    sent_by(input, start, end) == sent_by(whole.inputs[i], span.start + start, span.start + end)
  }

  claim sent(part.inputs, start, end) == sent(whole.inputs, span.start + start, span.start + end)
}

// The bytes in each slot.
pub spec fn Traffic.totals(self) -> [Int] {
  opaque

  claim result.size == @arrived.size - 1
  claim every t in 0..result.size { result[t] == sent(@inputs, t, t + 1) and result[t] >= 0 }

  range_list(0, @arrived.size - 1).map(t => sent(@inputs, t, t + 1))
}

// The same, if this input's counts were all 0.
pub spec fn Traffic.totals_without(self, input: Int) -> [Int] {
  opaque

  claim result.size == @arrived.size - 1
  claim if 0 <= input < @inputs.size {
    every t in 0..result.size { result[t] == @totals()[t] - @inputs[input].counts[t] }
  }

  if input < 0 or input >= @inputs.size { return @totals() }
  range_list(0, @arrived.size - 1).map(t => @totals()[t] - @inputs[input].counts[t])
}

pub proof fn totals_agree(traffic: Traffic) {
  claim every t, bytes in traffic.arrived {
    bytes == bytes_before(traffic.totals(), t) and bytes >= 0
  }

  claim every end in 0..traffic.arrived.size {
    every start in 0..=end {
      sent(traffic.inputs, start, end) == held(traffic.totals(), start, end)
    }
  }

  slots_add_up(traffic.totals())
  prove every t in 1..traffic.arrived.size {
    traffic.arrived[t] == traffic.arrived[t - 1] + traffic.totals()[t - 1]
  } by {
    windows_join(traffic.inputs, 0, t - 1, t)
  }

  prove every t in 0..traffic.arrived.size {
    traffic.arrived[t] == bytes_before(traffic.totals(), t)
  }

  prove every end in 0..traffic.arrived.size {
    every start in 0..=end {
      sent(traffic.inputs, start, end) == held(traffic.totals(), start, end)
    }
  } by {
    windows_join(traffic.inputs, 0, start, end)
  }
}

pub fn Traffic.bytes(self, span: Span) -> Int {
  require span.end <= @slots()
  claim result == sent(@inputs, span.start, span.end)

  @arrived[span.end] - @arrived[span.start]
}

// The bytes of each input, in the inputs' order.
pub fn Traffic.shares(self, span: Span) -> List<Int> {
  require span.end <= @slots()
  claim result.size == @inputs.size
  claim every i, input in @inputs { result[i] == sent_by(input, span.start, span.end) }
  claim result.sum() == sent(@inputs, span.start, span.end)

  @inputs.map(input => input.bytes(span))
}
