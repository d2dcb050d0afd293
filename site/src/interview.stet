// Which question she's at, and her draft: the answer that she's filling in, and hasn't marked yet.
import ./desk
import ./losses { warn }
import ./rules/answers { Answer, Topic }
import ./rules/distances { span_text }
import ./rules/draft { Draft, Problem, Span }
import ./rules/pasted
import ./rules/survey { Mark }
import ./wording

pub type Step = start | ask(Topic) | labels

pub const steps: List<Step> = [
  :start, :ask(:way), :ask(:sight), :ask(:surface), :ask(:water), :labels,
]

pub var step = Step.start
pub var draft = Draft {}

// The draft as it was given to her. If the two differ, she has done work that isn't marked yet.
var given = Draft {}

pub live is_filled_in = @draft != @given
live is_unmarked = @is_filled_in and not @draft.is_nothing_to_mark()

task keep_draft {
  run while @is_unmarked

  losses.ask_before_leaving()
}

// A problem isn't pointed out until she has tried to mark the answer.
var has_tried = false

// Stray text isn't in any var, so the fields are replaced to be rid of it.
pub var times_cleared = 0

pub live span: Span? = some(@draft.span(desk.length)) catch _ { none }
pub live problem = if @has_tried { problem_with(@draft, desk.length) } else { none }

fn problem_with(filled: Draft, length: Size) -> Problem? {
  _ = filled.mark(length) catch found { return found }
  none
}

pub fn go_to(next: Step) {
  if next == @step { return }
  @step = next
  drop_draft_with_warning()
}

pub fn go_on() {
  claim never uses Storage.set

  here = steps.find(@step) else panic("every step is listed")
  go_to(steps.get(here + 1) else return)
  Window.focus("step-heading")
}

fn describe(filled: Draft) -> Text {
  name = filled.choice.map(wording.name)
  (some(from), some(to)) = (filled.from, filled.to) else return name else "Your answer"
  if name is some(picked) { "{picked}, {span_text(from, to)}" } else { span_text(from, to) }
}

// Every new draft begins here. If a hidden part were dropped unnoticed, it could get a surface.
fn begin(next: Draft) {
  if @is_unmarked { warn("{describe(@draft)} wasn’t marked.") }

  @draft = next
  @given = next
  @has_tried = false
}

fn first_offer() -> Draft {
  if @step is :ask(topic) { Draft(desk.current.survey, topic) } else { Draft {} }
}

// For when the step or the road changes under her. She's warned only if she loses something.
pub fn drop_draft_with_warning() { begin(first_offer()) }

// For when she herself has finished with it, as by Cancel. The first open part is offered next.
pub fn drop_draft_quietly() {
  @draft = @given
  begin(first_offer())
}

// For the Clear button. The same part is offered again, and she isn't warned.
pub fn clear_form() {
  claim never uses Storage.set

  @draft = @given
  @has_tried = false
  @times_cleared += 1
}

pub fn reopen(mark: Mark) {
  @step = :ask(mark.value.topic())
  begin(Draft { choice: mark.value, from: mark.from, to: mark.to, replaces: mark })
  Window.focus("step-heading")
}

pub fn choose(answer: Answer) { @draft.choice = answer }

pub fn set_span(from: Int?, to: Int?) {
  @draft = Draft { ..@draft, from, to, has_stray_text: false }
}

// Returns false if the answer wasn't marked.
pub fn submit() -> Bool {
  @has_tried = true
  mark = @draft.mark(desk.length) catch _ { return false }
  replaces = @draft.replaces
  drop_draft_quietly()
  is_marked = match replaces {
    some(before) => desk.change(road => road.survey.revise(before, mark))
    none => desk.change(road => road.survey.add(mark))
  }

  if not is_marked { return false }
  begin(Draft(desk.current.survey, mark.value.topic(), reached: mark.to))
  true
}

pub fn remove(mark: Mark) {
  drop_draft_quietly()
  desk.change(road => road.survey.remove(mark))
}

// These are here because only a var's own file can tie a field to it.
pub view SpanFields() {
  fn look_for_stray_text() {
    @draft.has_stray_text = not Window.find(".where input:invalid", "").is_empty()
  }

  // Stet takes such text away when a click changes the page, and no event says so.
  task follow_stray_text {
    run while @draft.has_stray_text

    loop {
      await sleep(100ms)
      look_for_stray_text()
    }
  }

  <DistanceField label="Starts at" distance={edit @draft.from} on.input={look_for_stray_text()}/>
  <DistanceField label="Stops at" distance={edit @draft.to} on.input={look_for_stray_text()}/>
}

view DistanceField(label: Str, edit distance: Int?, on.input) {
  // With her line open, a pasted place is kept out of the field, which gets its distance instead.
  fn paste_place_or_warn(event: TextEvent) {
    traced = desk.current.line else return
    match pasted.meaning_of(event.text, traced.value) {
      :not_a_place => return
      :meter(meter) => @distance = meter
      :too_far => warn(
        "That place is too far from your line. It has to be within 50 m, with its latitude first."
      )
    }

    event.prevent_default()
  }

  <label>
    {label}
    <span class="input">
      <input
        aria-label={label}
        inputmode="numeric"
        value={edit @distance}
        on.input={on.input()}
        on.paste={paste_place_or_warn(event)}
      />
      <span>"m"</span>
    </span>
  </label>
}
