// A short shift at a parcel counter. The sensor reads in tenths of a gram, and the display shows
// whole grams. To use a real sensor, replace `Sensor`, and pass `feed` the time since you started.
import math { tau }
import random
import settle { Scale, Settings }

const interval = 10ms

type Button = tare | zero

// What lies on the pan, and for how long. A scene may end with a press of a button.
data Scene { story: Text, load: Int, length: Duration, ends_with: Button? = none }

const scenes: List<Scene> = [
  Scene { story: "The pan is empty.", load: 0, length: 2s },
  Scene { story: "A parcel of 1234 g goes on.", load: 12_340, length: 4s },
  Scene { story: "Someone leans on it.", load: 15_000, length: 300ms },
  Scene { story: "They let go.", load: 12_340, length: 3s },
  Scene { story: "It's taken off.", load: 0, length: 4s },
  Scene { story: "A parcel of 800 g goes on.", load: 8000, length: 600ms },
  Scene { story: "It's snatched away.", load: 0, length: 4s },
  Scene { story: "A box of 150 g goes on.", load: 1500, length: 3s, ends_with: :tare },
  Scene { story: "The box is filled with 425 g.", load: 5750, length: 4s },
  Scene { story: "The box is taken off.", load: 0, length: 5s },
  Scene { story: "Some 4 g of tape sticks to the pan.", load: 40, length: 3s, ends_with: :zero },
  Scene { story: "A parcel of 600 g goes on.", load: 6040, length: 4s, ends_with: :zero },
]

fn main() {
  var scale = Scale(Settings(step: 10, tolerance: 15)), sensor = Sensor { rng: random.new(1) }
  for scene in scenes {
    say(sensor.time, scene.story)
    for _ in 0..scene.length / interval {
      value = sensor.read(scene.load)
      match scale.feed(sensor.time, value) else continue {
        :captured(weight) => say(sensor.time, "  Captured {weight.steps} g.")
        :missed(missed) => say(sensor.time, "  Missed the load that came at {missed.arrived}.")
      }
    }

    if scene.ends_with is some(button) { say(sensor.time, "  " + press(edit scale, button)) }
  }

  say(sensor.time, "The zero point has been corrected by {scale.correction()} tenths of a gram.")
}

// Returns what the display says.
fn press(edit scale: Scale, button: Button) -> Text {
  match button {
    :tare => {
      scale.tare() catch e { return "Can't tare, as {e}." }
      "Tared."
    }
    :zero => {
      before = scale.zero_state()
      scale.set_zero() catch e { return "Can't zero, as {e}." }
      "Zeroed. The lamps went from {before.name} to {scale.zero_state().name}."
    }
  }
}

fn say(time: Duration, text: Str) {
  Console.print("{time.float_seconds().to_fixed(2).pad_start(5)}  {text}")
}

// A pan on a spring, with a noisy sensor that drifts by a gram in 20 seconds.
type Sensor { rng: random.Rng, time: Duration = 0s, position: F64 = 0.0, speed: F64 = 0.0 }

fn Sensor.read(edit self, load: Int) -> Int {
  @time += interval
  seconds = interval.float_seconds()
  @speed += seconds * ((4.0 * tau).powi(2) * (F64(load) - @position) - 10.0 * @speed)
  @position += seconds * @speed
  (@position.round().to_int() else panic("the pan is stable")) + @time / 2s + @rng.between(-4, 4)
}
