part of causes

// `later` is where a span of the part is in the whole.
pub proof fn cause_moves(
  cause: Cause,
  part: Traffic,
  whole: Traffic,
  egress: Egress,
  stretch: Span,
  span: Span,
  later: Span,
) {
  require part.is_part_of(whole, stretch), span.end <= part.slots()
  require later.start == stretch.start + span.start, later.end == stretch.start + span.end
  require explains(cause, part.inputs, egress, span)
  claim explains(cause, whole.inputs, egress, later)

  prove every i, input in whole.inputs {
    exceeds_alone(input, egress, later) == exceeds_alone(part.inputs[i], egress, span)
  } by {
    blame_moves(i, part, whole, egress, stretch, span, later)
  }

  match cause {
    :sole(i) => others_move([i], part, whole, egress, stretch, span, later)
    :several(heavy, _) => others_move(heavy, part, whole, egress, stretch, span, later)
    :coincidence => {}
  }
}

proof fn blame_moves(
  i: Int,
  part: Traffic,
  whole: Traffic,
  egress: Egress,
  stretch: Span,
  span: Span,
  later: Span,
) {
  require part.is_part_of(whole, stretch), span.end <= part.slots(), 0 <= i < part.inputs.size
  require later.start == stretch.start + span.start, later.end == stretch.start + span.end
  claim exceeds_alone(whole.inputs[i], egress, later) == exceeds_alone(part.inputs[i], egress, span)

  (own, all_own, shift) = (part.inputs[i], whole.inputs[i], stretch.start)
  prove every end in span.start..=span.end {
    every start in span.start..end {
      sent_by(own, start, end) == sent_by(all_own, shift + start, shift + end)
    }
  }
}

proof fn others_move(
  group: [Size],
  part: Traffic,
  whole: Traffic,
  egress: Egress,
  stretch: Span,
  span: Span,
  later: Span,
) {
  require part.is_part_of(whole, stretch), span.end <= part.slots()
  require later.start == stretch.start + span.start, later.end == stretch.start + span.end
  claim exceeds_without(whole.inputs, group, egress, later)
    == exceeds_without(part.inputs, group, egress, span)

  shift = stretch.start
  prove every end in span.start..=span.end {
    every start in span.start..end {
      others_exceed(part.inputs, group, egress, start, end)
        == others_exceed(whole.inputs, group, egress, shift + start, shift + end)
    }
  } by {
    window_moves(part, whole, stretch, start, end)
  }
}

proof fn group_windows_join(inputs: [Input], group: [Size], start: Int, middle: Int, end: Int) {
  require 0 <= start <= middle <= end, every input in inputs { end <= input.counts.size }
  claim sent_by_group(inputs, group, start, end)
    == sent_by_group(inputs, group, start, middle) + sent_by_group(inputs, group, middle, end)
}

// Each of the others can be paired with itself among the leaders, or else with the last leader.
proof fn leaders_send_most(leaders: [Size], others: [Size], shares: [Int]) {
  require is_group(leaders, shares), is_group(others, shares), others.size <= leaders.size
  require every k in 0..leaders.size {
    shares[leaders[k]] > 0 and every j in 0..k { shares[leaders[j]] >= shares[leaders[k]] }
  }

  require every other in others {
    leaders.has(other) or every leader in leaders { shares[other] <= shares[leader] }
  }

  decreases others.size
  claim total_of(others, shares) <= total_of(leaders, shares)

  if others.size > 0 {
    other = others[others.size - 1]
    paired = leaders.find(other) else leaders.size - 1
    leaders_send_most(leaders.without(paired), others[..others.size - 1], shares)
  }
}
