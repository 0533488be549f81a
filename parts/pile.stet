// Remembers what has been captured and has stayed on the pan, such as a box under its contents, so
// that it isn't captured again when a lighter container uncovers it.
import ./presence { Presence, Sample, zone_of }
import ./settings { Settings }
import ./units { Base, Value }

// Captured weight, as the raw readings without it and with it.
data Layer { bottom: Base, top: Base }

pub type Pile {
  // Lowest first. There's more than one only where a container hid something between two captures.
  layers: List<Layer> = [],

  // The highest base since the pan was last at rest. A container may be cleared in the middle of a
  // swing, before it's known what lay under it.
  pub readonly cover: Base,

  // This watches for the pile to be lifted, which the container would hide.
  pub readonly presence: Presence,

  // The level of the load above the container. If the pile may have left with it, this is kept for
  // one more swing after it has gone, so that the swing's own peak can't pass for the pile.
  last_load: Base? = none,
}

pub fn Pile.new(base: Base) -> Pile { Pile { cover: base, presence: Presence() } }

// Notes that everything above the sample's base has been captured.
pub fn Pile.add(edit self, sample: Sample, settings: Settings) {
  proved require @is_spaced(settings), sample.reading.value - sample.base >= settings.min_change

  claim @is_spaced(settings) and @size() <= (old self).size() + 1
  claim @spans(sample.base, sample.reading.value) and @has_nothing_above(sample.reading.value)
  claim every layer in old @layers { @spans(layer.bottom, min(layer.top, sample.reading.value)) }

  var bottom = sample.base
  while @layers.last() is some(layer) and sample.base - layer.top < settings.min_change {
    invariant bottom == sample.base or @has_nothing_above(bottom - settings.min_change)

    bottom = min(bottom, layer.bottom)
    _ = @layers.pop()
  }

  @layers.push(Layer { bottom, top: sample.reading.value })
}

// Takes a sample, and forgets what it shows to have left. `load` is the level of any load that's
// above the container.
pub fn Pile.watch(edit self, sample: Sample, load: Base?, settings: Settings) {
  proved require @is_spaced(settings)

  claim @is_spaced(settings) and @size() <= (old self).size()
  claim if sample.rest is some(rest) { @has_nothing_above(rest.high) and @presence.fell_at is none }

  // Nothing is forgotten that the readings don't show to have left.
  claim every bottom: Int {
    every top: Int {
      if (old self).keeps(bottom, top) and sample.shows(bottom, top, settings) {
        @keeps(bottom, top)
      }
    }
  }

  @cover = max(@cover, sample.base)
  if @watch_bottom(sample, load, settings) is some(level) { @cut_to(level, settings) }
  if sample.rest is some(rest) { @cut_to(rest.high, settings) }
}

// If the pile has been lifted from under the container, this returns the most that can be left.
fn Pile.watch_bottom(edit self, sample: Sample, load: Base?, settings: Settings) -> Base? {
  if @layers.is_empty() or @cover <= @layers[0].bottom {
    @presence = Presence()
    return none
  }

  bottom = @layers[0].bottom
  hidden_top = @hidden_top()

  // The swing that heavy contents leave is too rough to say whether a light box left with them.
  // And a swing about a level below the bare sensor's must have been pushed on the way.
  is_clear = sample.swing is some(swing)
    and 3 * swing.doubt < hidden_top - bottom
    and min(sample.zero, bottom) - swing.middle < max(settings.min_change, 3 * swing.doubt)
  from_below = Sample { ..sample, base: bottom, swing: if is_clear { sample.swing } else { none } }

  if load is not none or @presence.fell_at is none { @last_load = load }
  finding = @presence.watch(from_below, @last_load else hidden_top, settings)
  if sample.swing is not none { @last_load = load }
  if finding is not some(:empty) { return none }

  // Noise can make a very light box look like an empty sensor, and so can the error in a swing's
  // middle. So the pan also has to be clearly below the box, and nearer to bare.
  level = from_below.swing?.middle else sample.reading.value
  if hidden_top - level <= max(settings.tolerance, level - bottom) { return none }

  // Something that's far lighter than the rest of the pile may have stayed, unseen in the swing.
  if from_below.swing is some(swing) { swing.middle + 2 * swing.doubt } else { bottom }
}

pub fn Pile.top(self) -> Base? { @layers.last()?.top }

// The top of what a container may have hidden of the pile.
pub fn Pile.hidden_top(self) -> Base { min(@top() else @cover, @cover) }

// Whether a lighter container has brought part of the pile into view since the pan was last at
// rest.
pub fn Pile.is_uncovering(self, base: Base) -> Bool {
  base < @cover and @layers.any(layer => layer.bottom < @cover and base < layer.top)
}

// Notes that the pan is at rest at this value. Returns whether the container has become lighter,
// and has uncovered only what was captured before.
pub fn Pile.uncover(edit self, value: Value, base: Base, settings: Settings) -> Bool {
  was_captured = @is_uncovering(base)
    and zone_of(value, @cover, settings) == :empty
    and @layers.last() is some(layer)
    and value - layer.top < settings.min_change
  @cover = base
  was_captured
}

// Forgets whatever lay above this level.
pub fn Pile.cut_to(edit self, level: Base, settings: Settings) {
  proved require @is_spaced(settings)

  claim @is_spaced(settings) and @has_nothing_above(level)
  claim @layers.size <= old @layers.size
  claim every layer in old @layers {
    if level - layer.bottom > settings.tolerance { @spans(layer.bottom, min(layer.top, level)) }
  }

  claim every at, layer in @layers {
    layer.bottom == (old @layers)[at].bottom and layer.top <= (old @layers)[at].top
  }

  while @layers.last() is some(layer) and level - layer.bottom <= settings.tolerance {
    _ = @layers.pop()
  }

  if edit @layers.last() is some(layer) { layer.top = min(layer.top, level) }
}

// Notes that the top of the pile has crept or drifted up to this level, if it was lower.
pub fn Pile.raise_to(edit self, level: Base, settings: Settings) {
  proved require @is_spaced(settings)

  claim @is_spaced(settings) and @size() == (old self).size()
  claim every at, layer in @layers {
    before = (old @layers)[at]
    layer.bottom == before.bottom and before.top <= layer.top <= max(before.top, level)
  }

  if edit @layers.last() is some(layer) { layer.top = max(layer.top, level) }
}

// The base that a load has to be above, to be sure that it's no part of the pile coming into view.
pub spec fn Pile.hidden_up_to(self, base: Base) -> Int {
  if @is_uncovering(base) { @cover } else { base }
}

// Whether each layer is more than noise, and lies at least a load above all those before it.
pub spec fn Pile.is_spaced(self, settings: Settings) -> Bool {
  every at, layer in @layers {
    layer.top - layer.bottom > settings.tolerance
      and every below in 0..at { layer.bottom - @layers[below].top >= settings.min_change }
  }
}

pub spec fn Pile.size(self) -> Int { @layers.size }

pub spec fn Pile.has_nothing_above(self, level: Int) -> Bool {
  every layer in @layers { layer.top <= level }
}

// Whether one layer takes in everything between these levels.
pub spec fn Pile.spans(self, bottom: Int, top: Int) -> Bool {
  any layer in @layers { layer.bottom <= bottom and top <= layer.top }
}

// Whether the pile spans these levels, and hasn't seemed to be lifted.
pub spec fn Pile.keeps(self, bottom: Int, top: Int) -> Bool {
  @spans(bottom, top) and @presence.fell_at is none
}
