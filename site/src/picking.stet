// Two ways to say where something starts and stops without typing: a drag, and a pair of handles.
import browser
import widgets/range_slider { Range }
import ./desk
import ./interview
import ./rules/draft { Draft }
import ./rules/ruler

// A press that moves fewer pixels than this is a click, and picks nothing.
const least_drag = 4.0

data Drag { pointer: Int, first_x: F64, first_y: F64, before: Draft, has_moved: Bool = false }

fn begin_drag(event: PointerEvent) -> Drag {
  Drag { pointer: event.id, first_x: event.x, first_y: event.y, before: interview.draft }
}

// A finger that has gone no further across than up or down may be about to scroll.
fn Drag.is_moved_by(self, event: PointerEvent) -> Bool {
  (across, down) = ((event.x - @first_x).abs(), (event.y - @first_y).abs())
  event.id == @pointer
    and (@has_moved or (across >= least_drag and (across > down or not event.touch)))
}

fn Drag.take_back(self) {
  if interview.draft != @before { interview.set_span(@before.from, @before.to) }
}

// Covers its parent, whose width stands for the whole road.
pub view DragArea() {
  var drag: Drag? = none

  fn begin(event: PointerEvent) {
    if event.button != 0 or (@drag is some(held) and held.pointer != event.id) { return }
    @drag = begin_drag(event)
  }

  fn follow(event: PointerEvent) {
    held = @drag else return
    if not held.is_moved_by(event) { return }

    @drag = Drag { ..held, has_moved: true }
    span = ruler.dragged_span(held.first_x / event.width, event.x / event.width, desk.current)
    interview.set_span(span.from, span.to)
  }

  fn cancel() {
    held = @drag else return
    held.take_back()
    @drag = none
  }

  task cancel_at_escape {
    run while @drag is not none

    await Window.wait_for_key("Escape")
    cancel()
  }

  <div
    class="drag-area"
    on.pointerdown={begin(event)}
    on.pointermove={follow(event)}
    on.pointerup={if @drag?.pointer == event.id { @drag = none }}
    on.pointercancel={cancel()}
  ></div>
}

// The browser moves a handle as soon as a finger lands, and may go on as the page scrolls. So that
// counts only once the finger slides sideways, or is lifted where it landed.
type Finger = lifted | resting | sliding | scrolling

pub view Handles() {
  var range = Range { low: 0, high: desk.length }
  var finger = Finger.lifted
  var drag: Drag? = none

  live entered = {
    low = (interview.draft.from else 0).clamp(0, desk.length)
    Range { low, high: (interview.draft.to else desk.length).clamp(low, desk.length) }
  }

  task follow_draft {
    restart on interview.draft, desk.length

    @range = @entered
  }

  fn use_range() {
    has_low_moved = @range.low > (interview.draft.from else 0)
    span = ruler.span_between(@range.low, @range.high, has_low_moved, desk.current)
    @range = Range { low: span.from, high: span.to }
    interview.set_span(span.from, span.to)
  }

  fn follow_input() {
    match @finger {
      :lifted | :sliding => use_range()
      :resting => {}
      :scrolling => @range = @entered
    }
  }

  // A touch isn't cancelable if it stops a page that's still gliding from a swipe.
  fn land(touch: EventHandle) {
    @finger = if browser.event_of(touch)?.cancelable == false { :scrolling } else { :resting }
  }

  // On a busy phone, the glide may not have begun when the finger lands.
  task notice_scrolling {
    run while @finger == :resting

    await Window.wait_for(["scroll"])
    @finger = :scrolling
    @range = @entered
  }

  fn follow_pointer(event: PointerEvent) {
    if @finger != :lifted and @drag is some(held) and held.is_moved_by(event) { @finger = :sliding }
  }

  fn lift() {
    @finger = :lifted
    @range = @entered
  }

  fn cancel() {
    if @drag is some(held) { held.take_back() }
    if @finger != :lifted { @finger = :scrolling }
    @range = @entered
  }

  <range_slider.Slider
    class="handles"
    aria-label="Where it starts and stops"
    low_label="Start handle"
    high_label="Stop handle"
    max={desk.length}
    value={edit @range}
    on.input={follow_input()}
    on.touchstart={land(event.handle)}
    on.touchend={lift()}
    on.touchcancel={lift()}
    on.pointerdown={@drag = begin_drag(event)}
    on.pointermove={follow_pointer(event)}
    on.pointerup={if @range != @entered { use_range() }}
    on.pointercancel={cancel()}
  />
}
