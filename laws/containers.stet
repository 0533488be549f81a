// Changing the container never captures a box again.
part of proved

// This captures a box on a scale in any state, and then makes any calls for as long as the box
// stays and isn't zeroed away. At rest, the box alone reads from `low` to a tolerance above that.
//
// It returns whether the box alone was captured again. That's allowed in one case, which is
// unstacking: something has rested on the box since it was last captured or hidden by a container.
// Drift that takes the whole window above the box counts as that, and below it as leaving.
pub fn is_box_captured_again(
  edit scale: Scale,
  low: Value,
  weighing: (Duration, Value),
  calls: [Call],
) -> Bool {
  require low <= weighing.1 <= low + scale.settings.tolerance
  require low - scale.zero - scale.container >= scale.settings.min_change

  claim not result

  bare = scale.zero + scale.container
  event = scale.feed(weighing.0, weighing.1) catch _ { return false }
  if event is not some(:captured(_)) { return false }

  var may_be_unstacked = false
  for call in calls {
    invariant is_box_remembered(scale, bare, low, may_be_unstacked)

    :feed(time, value) = call else {
      if not change_container(edit scale, call, bare, low, may_be_unstacked) { return false }
      continue
    }

    match read_box(edit scale, time, value, bare, low, edit may_be_unstacked) {
      :may_have_left | :zeroed_away => return false
      :captured_again => return true
      :stays => {}
    }
  }

  false
}

type BoxNews = stays | may_have_left | zeroed_away | captured_again

fn read_box(
  edit scale: Scale,
  time: Duration,
  value: Value,
  bare: Base,
  low: Value,
  edit may_be_unstacked: Bool,
) -> BoxNews {
  proved require low - bare >= scale.settings.min_change
  proved require is_box_remembered(scale, bare, low, may_be_unstacked)

  claim result != :captured_again and scale.settings == (old scale).settings
  claim if result == :stays { is_box_remembered(scale, bare, low, may_be_unstacked) }

  base = scale.zero + scale.container
  before = ZeroPoint.of(scale)
  event = scale.feed(time, value) catch _ { return :stays }
  if has_zeroed_itself(scale, before) { return :zeroed_away }

  // The box may have left if the pan rests below it, or a reading is as low as an empty one was
  // before it came, or a reading is empty though no container hides it.
  is_hidden = base >= low
  drifting = if scale.loads.is_drifting() { scale.window.summary() } else { none }
  if (scale.is_steady() and value < low)
      or (drifting is some(now) and now.high < low)
      or value - bare < scale.settings.min_change
      or (value - base < scale.settings.min_change and not is_hidden) {
    return :may_have_left
  }

  is_alone = value <= low + scale.settings.tolerance

  // These steps keep the proof quick.
  prove if event is some(:captured(_)) { scale.is_steady() }
  prove scale.loads.remembers(bare, low)
  prove if is_alone and is_hidden { event is not some(:captured(_)) }
  if is_hidden { may_be_unstacked = false }
  if event is some(:captured(_)) and is_alone {
    if not may_be_unstacked { return :captured_again }
    may_be_unstacked = false
  }

  if scale.is_steady() and not is_alone { may_be_unstacked = true }
  if drifting is some(now) and now.low > low + scale.settings.tolerance { may_be_unstacked = true }
  :stays
}

// Returns false if the call was a key that zeroed the box away.
fn change_container(
  edit scale: Scale,
  call: Call,
  bare: Base,
  low: Value,
  may_be_unstacked: Bool,
) -> Bool {
  proved require call is not :feed(_, _) and low - bare >= scale.settings.min_change
  proved require is_box_remembered(scale, bare, low, may_be_unstacked)

  claim scale.settings == (old scale).settings
  claim if result { is_box_remembered(scale, bare, low, may_be_unstacked) }

  (_, is_zeroed) = make_noting_zeroing(edit scale, call)
  not is_zeroed
}

// `bare` is the zero point plus any container, as they were when the box was captured.
spec fn is_box_remembered(scale: Scale, bare: Int, low: Int, may_be_unstacked: Bool) -> Bool {
  high = low + scale.settings.tolerance
  scale.loads.remembers(bare, low)
    and is_resting_between(scale, low, if may_be_unstacked { max_value } else { high })
    and (may_be_unstacked or scale.loads.would_know(low, high))
}

// Whether the latest reading is between these, if it's steady.
spec fn is_resting_between(scale: Scale, low: Int, high: Int) -> Bool {
  if scale.is_steady() {
    scale.latest is some(latest)
      and low <= latest.value <= high
      and scale.loads.presence.fell_at is none
      and if scale.loads.drift is some(drift) { drift.low <= latest.value <= drift.high }
  }
}
