// An undisturbed load is captured once.
part of proved

// An undisturbed load is captured at most once. Its readings are any that stay within one
// tolerance. They may begin in any state of the scale, and come at any times, with any changes of
// container. If it's zeroed away, it counts as bare pan, so the count ends if those readings could
// be a new load on that.
pub fn count_captures(edit scale: Scale, low: Value, calls: [Call]) -> Int {
  require every call in calls {
    if call is :feed(_, value) { low <= value <= low + scale.settings.tolerance }
  }

  claim result <= 1

  var captures = 0, is_zeroed_away = false
  high = low + scale.settings.tolerance
  for call in calls {
    invariant captures == 0
      or (captures == 1 and (is_zeroed_away or scale.holds_between(low, high)))
    invariant if is_zeroed_away {
      high - scale.zero - scale.container < scale.settings.min_change
    }

    (event, is_zeroed) = make_noting_zeroing(edit scale, call)

    // These steps keep the proof quick.
    prove if is_zeroed_away or is_zeroed { event is not some(:captured(_)) }
    prove if captures == 1 { event is not some(:captured(_)) }
    if event is some(:captured(_)) { captures += 1 }
    if is_zeroed and captures > 0 { is_zeroed_away = true }
    if is_zeroed_away and high - scale.zero - scale.container >= scale.settings.min_change { break }
  }

  captures
}
