// Stacks of boxes and parcels under changing containers, judged by a model that knows each item.
import settle { Event }
import ./rig { Rig }

type Step =
  | put
  | take_top
  | take_all
  | swap_all
  | knock
  | tare
  | clear
  | set_container
  | clear_while_emptying

type Steps = List<Step> where it.size <= 24

// Weights and containers are multiples of this, so that noise never decides what's hidden.
const unit = 200

data Item { weight: Int, was_captured: Bool = false }
type Stack { items: List<Item> = [], container: Int = 0 }

fn Stack.gross(self) -> Int { @items.sum(item => item.weight) }

// Returns the weight that shows above the container, and marks each item that's part of it.
fn Stack.capture(edit self) -> Int? {
  var height = 0
  for edit item in @items {
    height += item.weight
    if height > @container { item.was_captured = true }
  }

  if height > @container { height - @container } else { none }
}

fn Stack.set_container(edit self, container: Int) -> Int? {
  @container = container
  if (try @items.last()).was_captured { none } else { @capture() }
}

// Takes a step on the scale and on the model, and returns what should be captured once it's over.
fn take_step(edit rig: Rig, edit stack: Stack, step: Step) -> Int? {
  match step {
    :put => stack.items.push(Item { weight: unit * rig.rng.between(1, 3) })
    :take_top => _ = stack.items.pop()
    :take_all => stack.items.clear()
    :swap_all => {
      expect rig.bear(0, 1s) == []
      stack.items = [Item { weight: unit * rig.rng.between(1, 3) }]
    }
    :knock => {
      rig.knock(rig.rng.between(-5000, 5000))
      return none
    }
    :tare => {
      rig.scale.tare()
      return stack.set_container(stack.gross())
    }
    :clear | :set_container => {
      container = if step == :clear { 0 } else { unit * rig.rng.between(1, 6) }
      rig.scale.set_container(container)
      return stack.set_container(container)
    }
    :clear_while_emptying => {
      while stack.gross() > stack.container { _ = stack.items.pop() }
      expect rig.bear(stack.gross(), 1ms * rig.rng.between(50, 1000)) == []
      return take_step(edit rig, edit stack, :clear)
    }
  }

  stack.capture()
}

test "a change of container captures just what has never been captured" (seed: u64, steps: Steps) {
  var rig = Rig.without_drift(seed), stack = Stack {}
  expect rig.bear(0, 1s) == []
  for step in steps {
    expected = take_step(edit rig, edit stack, step)
    events = rig.bear(stack.gross(), 2500ms)
    if expected is some(amount) {
      expect events is [:captured(weight)] and weight.amount == amount
    } else {
      expect events == []
    }
  }
}
