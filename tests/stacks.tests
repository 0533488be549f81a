// Stacks of boxes and parcels under changing containers, judged by a model that knows each item.
import settle { Event, Settings }
import ./rig { Rig }

type Step =
  | put
  | take_top
  | take_all
  | swap_all
  | knock
  | tare
  | clear
  | set_container
  | clear_while_emptying

type Steps = List<Step> where it.size <= 24

// Round weights and containers are a few multiples of 200, so that they often match each other.
type Sizes = round | any_size

const unit = 200

data Item { weight: Int, was_captured: Bool = false }
type Stack { sizes: Sizes, settings: Settings, items: List<Item> = [], container: Int = 0 }

fn Stack.gross(self) -> Int { @items.sum(item => item.weight) }

fn Stack.shows(self, height: Int) -> Bool { height - @container >= @settings.min_change }

// Returns the weight that shows above the container, and marks each item that's part of it.
fn Stack.capture(edit self) -> Int? {
  var height = 0
  for at in 0..@items.size {
    height += @items[at].weight
    if @shows(height) { @items[at].was_captured = true }
  }

  if @shows(height) { height - @container } else { none }
}

fn Stack.set_container(edit self, container: Int) -> Int? {
  @container = container
  if (try @items.last()).was_captured { none } else { @capture() }
}

// Whether noise could decide if an item that reaches this height shows above this container.
fn Stack.is_borderline(self, height: Int, container: Int) -> Bool {
  (height - container - @settings.min_change).abs() <= @settings.tolerance
}

// At any size, an item is from the lightest real change to some 1000 times that.
fn draw_item(edit rig: Rig, stack: Stack) -> Item {
  if stack.sizes == :round { return Item { weight: unit * rig.rng.between(1, 3) } }

  least = stack.settings.min_change + stack.settings.tolerance + stack.settings.max_drift
  loop {
    weight = rig.rng.between(least, 2 * least) * 2.pow(rig.rng.below(10))
    if not stack.is_borderline(stack.gross() + weight, stack.container) { return Item { weight } }
  }
}

// At any size, a container is either within a few steps of an item's top, or anywhere.
fn draw_container(edit rig: Rig, stack: Stack) -> Int {
  if stack.sizes == :round { return unit * rig.rng.between(1, 6) }

  heights = List.filled_by(stack.items.size + 1, at => stack.items[..at].sum(item => item.weight))
  loop {
    reach = if rig.rng.chance(0.5) { 3 * stack.settings.min_change } else { rig.any_weight() }
    container = (heights[rig.rng.below(heights.size)] + rig.rng.between(-reach, reach)).abs()
    if not heights.any(height => stack.is_borderline(height, container)) { return container }
  }
}

// Takes a step on the scale and on the model, and returns what should be captured once it's over.
fn take_step(edit rig: Rig, edit stack: Stack, step: Step) -> Int? {
  match step {
    :put => stack.items.push(draw_item(edit rig, stack))
    :take_top => _ = stack.items.pop()
    :take_all => stack.items.clear()
    :swap_all => {
      gap = if stack.sizes == :round { 1s } else { rig.time_to_settle() }
      expect rig.bear(0, gap) == []
      stack.items.clear()
      stack.items.push(draw_item(edit rig, stack))
    }
    :knock => {
      rig.knock(rig.rng.between(-5000, 5000))
      return none
    }
    :tare => {
      rig.tare(stack.gross())
      return stack.set_container(stack.gross())
    }
    :clear | :set_container => {
      container = if step == :clear { 0 } else { draw_container(edit rig, stack) }
      rig.scale.set_container(container)
      return stack.set_container(container)
    }
    :clear_while_emptying => {
      while stack.shows(stack.gross()) { _ = stack.items.pop() }
      expect rig.bear(stack.gross(), 1ms * rig.rng.between(50, 1000)) == []
      return take_step(edit rig, edit stack, :clear)
    }
  }

  stack.capture()
}

test "a change of container captures just what has never been captured" (seed: u64, steps: Steps) {
  var rig = Rig.without_drift(seed), stack = Stack { sizes: :round, settings: rig.scale.settings }
  expect rig.bear(0, 1s) == []
  for step in steps {
    expected = take_step(edit rig, edit stack, step)
    events = rig.bear(stack.gross(), 2500ms)
    if expected is some(amount) {
      expect events is [:captured(weight)] and weight.amount == amount
    } else {
      expect events == []
    }
  }
}

test "items and containers of any size are captured as the model says, at any settings" (
  seed: u64,
  steps: Steps,
  has_usual_settings: Bool,
) {
  var rig = if has_usual_settings { Rig.without_drift(seed) } else { Rig.with_any_settings(seed) }
  var stack = Stack { sizes: :any_size, settings: rig.scale.settings }
  expect rig.bear(0, rig.time_to_settle()) == []
  for step in steps {
    expected = take_step(edit rig, edit stack, step)
    events = rig.bear(stack.gross(), rig.time_to_settle())
    if expected is some(weight) {
      expect rig.has_weighed(events, weight)
    } else {
      expect events == []
    }
  }
}
