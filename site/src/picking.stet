// Two ways to say where something starts and stops without typing: a drag, and a pair of handles.
import widgets/range_slider { Range }
import ./desk
import ./interview
import ./rules/draft { Draft }
import ./rules/ruler

// A press that moves fewer pixels than this is a click, and picks nothing.
const least_drag = 4.0

data Drag { pointer: Int, first_x: F64, before: Draft, has_moved: Bool = false }

// Covers its parent, whose width stands for the whole road.
pub view DragArea() {
  var drag: Drag? = none

  fn begin(event: PointerEvent) {
    if event.button != 0 or (@drag is some(held) and held.pointer != event.id) { return }
    @drag = Drag { pointer: event.id, first_x: event.x, before: interview.entry }
  }

  fn follow(event: PointerEvent) {
    held = @drag else return
    if held.pointer != event.id { return }
    if not held.has_moved and (event.x - held.first_x).abs() < least_drag { return }

    @drag = Drag { ..held, has_moved: true }
    span = ruler.dragged_span(held.first_x / event.width, event.x / event.width, desk.current)
    interview.set_span(span.from, span.to)
  }

  fn cancel() {
    held = @drag else return
    interview.set_span(held.before.from, held.before.to)
    @drag = none
  }

  task cancel_at_escape {
    run while @drag is not none

    await Window.wait_for_key("Escape")
    cancel()
  }

  <div
    class="drag-area"
    on.pointerdown={begin(event)}
    on.pointermove={follow(event)}
    on.pointerup={if @drag?.pointer == event.id { @drag = none }}
    on.pointercancel={cancel()}
  ></div>
}

pub view Handles() {
  var range = Range { low: 0, high: desk.length }

  task follow_draft {
    restart on interview.entry, desk.length

    low = (interview.entry.from else 0).clamp(0, desk.length)
    @range = Range { low, high: (interview.entry.to else desk.length).clamp(low, desk.length) }
  }

  fn use_range() {
    has_low_moved = @range.low > (interview.entry.from else 0)
    span = ruler.span_between(@range.low, @range.high, has_low_moved, desk.current)
    @range = Range { low: span.from, high: span.to }
    interview.set_span(span.from, span.to)
  }

  <range_slider.Slider
    class="handles"
    aria-label="Where it starts and stops"
    low_label="Start handle"
    high_label="Stop handle"
    max={desk.length}
    value={edit @range}
    on.input={use_range()}
  />
}
