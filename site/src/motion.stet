// Rolls the drawn ship toward her angle, and sets her liquids sloshing after her.
import ./spring { Spring }
import ./state

// A ship that has no angle is drawn upright.
live target = state.rest.degrees() else 0.0

var ship = Spring { value: 0.0 }
var liquid = Spring { value: 0.0 }

pub live roll = @ship.value.clamp(-75.0, 75.0)
pub live tilt = @liquid.value.clamp(-75.0, 75.0)
live is_settled = @ship == Spring { value: @target } and @liquid == Spring { value: @target }

task settle {
  run while not @is_settled

  var last_frame = await Window.next_frame()
  while not state.prefers_stillness() and not (@ship.is_at(@target) and @liquid.is_at(@target)) {
    now = await Window.next_frame()

    // A long gap between frames would throw the springs wild.
    seconds = min(now - last_frame, 40.0) / 1000.0
    last_frame = now
    @ship.pull(@target, seconds, 5.0, 0.65)
    @liquid.pull(@ship.value, seconds, 6.5, 0.2)
  }

  (@ship, @liquid) = (Spring { value: @target }, Spring { value: @target })
}
