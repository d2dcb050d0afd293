// Two ways to say where something starts and stops without typing: a drag, and a pair of handles.
import browser
import widgets/range_slider { Range }
import ./desk
import ./interview
import ./rules/draft { Draft }
import ./rules/ruler
import ./rules/touch { Finger, Happening }

// A press that moves fewer pixels than this is a click, and picks nothing.
const least_drag = 4.0

// Where a pointer went down, and her draft as it was then.
data Press { pointer: Int, x: F64, y: F64, before: Draft }

fn Press.new(event: PointerEvent) -> Press {
  Press { pointer: event.id, x: event.x, y: event.y, before: interview.draft }
}

// A finger that has gone no further across than up or down may be about to scroll.
fn Press.has_slid_to(self, event: PointerEvent) -> Bool {
  (across, down) = ((event.x - @x).abs(), (event.y - @y).abs())
  event.id == @pointer and across >= least_drag and (across > down or not event.touch)
}

fn Press.take_back(self) {
  if interview.draft != @before { interview.set_span(@before.from, @before.to) }
}

// Covers its parent, whose width stands for the whole road.
pub view DragArea() {
  var press: Press? = none

  // Once the press has become a drag, it's followed even back to where it began.
  var is_dragging = false

  fn begin(event: PointerEvent) {
    if event.button != 0 or (@press is some(held) and held.pointer != event.id) { return }
    @press = Press(event)
    @is_dragging = false
  }

  fn follow(event: PointerEvent) {
    held = @press else return
    if held.pointer != event.id or not (@is_dragging or held.has_slid_to(event)) { return }

    @is_dragging = true
    span = ruler.dragged_span(held.x / event.width, event.x / event.width, desk.current)
    interview.set_span(span.from, span.to)
  }

  fn cancel() {
    held = @press else return
    held.take_back()
    @press = none
  }

  task cancel_at_escape {
    run while @press is not none

    await Window.wait_for_key("Escape")
    cancel()
  }

  <div
    class="drag-area"
    on.pointerdown={begin(event)}
    on.pointermove={follow(event)}
    on.pointerup={if @press?.pointer == event.id { @press = none }}
    on.pointercancel={cancel()}
  ></div>
}

// The handlers here only say what happened. The table in rules/touch.stet says what comes of it.
pub view Handles() {
  // Where the handles are drawn. It differs from `drafted` while a move hasn't counted yet.
  var range = Range { low: 0, high: desk.length }
  var finger = Finger.lifted

  // The latest press lasts until every pointer is up, since any of them may yet be interrupted.
  var press: Press? = none
  var pointers_down: List<Int> = []

  live drafted = {
    low = (interview.draft.from else 0).clamp(0, desk.length)
    Range { low, high: (interview.draft.to else desk.length).clamp(low, desk.length) }
  }

  fn put_handles_at_draft() { @range = @drafted }

  fn set_draft_from_handles() {
    has_low_moved = @range.low > (interview.draft.from else 0)
    span = ruler.span_between(@range.low, @range.high, has_low_moved, desk.current)
    @range = Range { low: span.from, high: span.to }
    interview.set_span(span.from, span.to)
  }

  fn respond_to(happening: Happening) {
    (next_finger, response) = touch.next(@finger, happening)
    @finger = next_finger
    match response {
      :nothing => {}
      :count => set_draft_from_handles()
      :put_back => put_handles_at_draft()
      :take_back => {
        if @press is some(held) { held.take_back() }
        put_handles_at_draft()
      }
    }
  }

  task follow_draft {
    restart on interview.draft, desk.length

    put_handles_at_draft()
  }

  // On a busy phone, the glide may not have begun when the finger lands.
  task notice_scrolling {
    run while @finger == :resting

    await Window.wait_for(["scroll"])
    respond_to(:page_scrolls)
  }

  // A touch isn't cancelable if it stops a page that's still gliding from a swipe.
  fn land(handle: EventHandle) {
    respond_to(if browser.event_of(handle)?.cancelable == false { :stops_glide } else { :lands })
  }

  fn begin_press(event: PointerEvent) {
    @pointers_down.push(event.id)
    @press = Press(event)
  }

  fn notice_slide(event: PointerEvent) {
    if @press is some(held) and held.has_slid_to(event) { respond_to(:slides_sideways) }
  }

  fn release(event: PointerEvent) {
    if @range != @drafted { respond_to(:taps) }
    end_press(event)
  }

  fn interrupt(event: PointerEvent) {
    respond_to(:is_interrupted)
    end_press(event)
  }

  fn end_press(event: PointerEvent) {
    @pointers_down.retain(pointer => pointer != event.id)
    if @pointers_down.is_empty() { @press = none }
  }

  <range_slider.Slider
    class="handles"
    aria-label="Where it starts and stops"
    low_label="Start handle"
    high_label="Stop handle"
    max={desk.length}
    value={edit @range}
    on.input={respond_to(:handle_moves)}
    on.touchstart={land(event.handle)}
    on.touchend={respond_to(:lifts)}
    on.touchcancel={respond_to(:lifts)}
    on.pointerdown={begin_press(event)}
    on.pointermove={notice_slide(event)}
    on.pointerup={release(event)}
    on.pointercancel={interrupt(event)}
  />
}
