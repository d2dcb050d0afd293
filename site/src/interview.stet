// Which question she's at, and the answer that she's filling in.
import ./desk
import ./losses { warn }
import ./rules/answers { Answer, Topic }
import ./rules/draft { Draft, Problem, Span }
import ./rules/pasted
import ./rules/road { span_text }
import ./rules/survey { Mark }
import ./wording

pub type Step = start | ask(Topic) | labels

pub const steps: List<Step> = [
  :start, :ask(:way), :ask(:sight), :ask(:surface), :ask(:water), :labels,
]

pub var step = Step.start
pub var entry = Draft {}

// The entry as it was given to her. If the two differ, she has done work that isn't marked yet.
var given = Draft {}

pub live is_filled_in = @entry != @given
live is_unmarked = @is_filled_in and not @entry.is_nothing_to_mark()

task keep_entry {
  run while @is_unmarked

  losses.ask_before_leaving()
}

// A problem isn't pointed out until she has tried to mark the answer.
var has_tried = false

// Stray text isn't in any var, so the fields are replaced to be rid of it.
pub var resets = 0

pub live span: Span? = some(@entry.span(desk.length)) catch _ { none }
pub live problem = if @has_tried { problem_with(@entry, desk.length) } else { none }

fn problem_with(filled: Draft, length: Size) -> Problem? {
  _ = filled.mark(length) catch found { return found }
  none
}

pub fn go_to(next: Step) {
  if next == @step { return }
  @step = next
  clear_draft()
}

pub fn go_on() {
  claim never uses Storage.set

  here = steps.find(@step) else panic("every step is listed")
  go_to(steps.get(here + 1) else return)
  Window.focus("step-heading")
}

fn describe(filled: Draft) -> Text {
  name = filled.choice.map(wording.name)
  (some(from), some(to)) = (filled.from, filled.to) else return name else "Your answer"
  if name is some(picked) { "{picked}, {span_text(from, to)}" } else { span_text(from, to) }
}

// Every new entry begins here. If a hidden part were dropped unnoticed, it could get a surface.
fn begin(next: Draft) {
  if @is_unmarked { warn("{describe(@entry)} wasn’t marked.") }

  @entry = next
  @given = next
  @has_tried = false
}

pub fn clear_draft() {
  begin(if @step is :ask(topic) { Draft(desk.current.survey, topic) } else { Draft {} })
}

// Clears the entry with no warning, for when she herself has finished with it.
pub fn dismiss_draft() {
  @entry = @given
  clear_draft()
}

// Takes back what she has filled in. The same part is offered again, and she isn't warned.
pub fn reset_draft() {
  claim never uses Storage.set

  @entry = @given
  @has_tried = false
  @resets += 1
}

pub fn reopen(mark: Mark) {
  @step = :ask(mark.value.topic())
  begin(Draft { choice: mark.value, from: mark.from, to: mark.to, replaces: mark })
  Window.focus("step-heading")
}

pub fn choose(answer: Answer) { @entry.choice = answer }

pub fn set_span(from: Int?, to: Int?) {
  @entry = Draft { ..@entry, from, to, has_stray_text: false }
}

// Returns false if the answer wasn't marked.
pub fn submit() -> Bool {
  @has_tried = true
  mark = @entry.mark(desk.length) catch _ { return false }
  replaces = @entry.replaces
  dismiss_draft()
  is_marked = match replaces {
    some(before) => desk.change(road => road.survey.revise(before, mark))
    none => desk.change(road => road.survey.add(mark))
  }

  if not is_marked { return false }
  begin(Draft(desk.current.survey, mark.value.topic(), reached: mark.to))
  true
}

pub fn remove(mark: Mark) {
  dismiss_draft()
  desk.change(road => road.survey.remove(mark))
}

// With her line open, a pasted place is kept out of its field, and this gives its distance instead.
fn take_place(event: TextEvent) -> Int? {
  traced = try desk.current.line
  meaning = pasted.meaning_of(event.text, traced.value)
  if meaning != :not_a_place { event.prevent_default() }
  if meaning == :too_far {
    warn("That place is too far from your line. It has to be within 50 m, with its latitude first.")
  }

  if meaning is :meter(meter) { meter } else { none }
}

// These are here because only a var's own file can tie a field to it.
pub view SpanFields() {
  fn look_for_stray_text() {
    @entry.has_stray_text = not Window.find(".where input:invalid", "").is_empty()
  }

  // Stet takes such text away when a click changes the page, and no event says so.
  task follow_stray_text {
    run while @entry.has_stray_text

    loop {
      await sleep(100ms)
      look_for_stray_text()
    }
  }

  <label>
    "Starts at"
    <span class="input">
      <input
        aria-label="Starts at"
        inputmode="numeric"
        value={edit @entry.from}
        on.input={look_for_stray_text()}
        on.paste={if take_place(event) is some(meter) { @entry.from = meter }}
      />
      <span>"m"</span>
    </span>
  </label>
  <label>
    "Stops at"
    <span class="input">
      <input
        aria-label="Stops at"
        inputmode="numeric"
        value={edit @entry.to}
        on.input={look_for_stray_text()}
        on.paste={if take_place(event) is some(meter) { @entry.to = meter }}
      />
      <span>"m"</span>
    </span>
  </label>
}
