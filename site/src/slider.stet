// A slider that a scrolling finger leaves alone. The browser's own moves its knob as soon as a
// finger lands, so this holds that figure back until the touch turns out to be a drag or a tap.
import browser
import fields { Fields }
import ./entry { read_number }

// A finger may wander this many pixels before the browser decides whether it's scrolling.
const slack = 16.0

// A touch that isn't known to be a drag. One that only stops a gliding page is no tap either.
data Doubt { may_be_a_tap: Bool }

pub view Slider<T: Fields + Shown + Copy + Owned>(number: T, on.slide: T, ...input) {
  var landed_at = (0.0, 0.0)
  var doubt: Doubt? = none
  var held_back: T? = none

  fn hear(text: Str) {
    figure = read_number<T>(text) catch _ { panic("a slider's range is within its number's") }
    if @doubt is none { on.slide(figure) } else { @held_back = figure }
  }

  fn let_it_slide() {
    @doubt = none
    if @held_back.take() is some(figure) { on.slide(figure) }
  }

  fn forget_the_touch() { (@doubt, @held_back) = (none, none) }

  // Once the browser scrolls it sends no pointer events, even for a new finger, so only those may
  // end the doubt. A touch on a gliding page is told by the browser's not letting it be canceled.
  <input
    type="range"
    value="{number}"
    on.input={hear(value)}
    on.touchstart={@doubt = Doubt {
      may_be_a_tap: browser.event_of(event.handle)?.cancelable == true,
    }}
    on.touchend={forget_the_touch()}
    on.touchcancel={forget_the_touch()}
    on.pointerdown={@landed_at = (event.client_x, event.client_y)}
    on.pointermove={
      (across, down) = (event.client_x - @landed_at.0, event.client_y - @landed_at.1)
      if (event.touch or event.pen) and across.abs() > max(down.abs(), slack) { let_it_slide() }
    }
    on.pointerup={if @doubt?.may_be_a_tap == true { let_it_slide() }}
    ...
  />
}
