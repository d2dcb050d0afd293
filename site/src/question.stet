// The form that asks one question.
import icons { Icon }
import ./coach { Coach }
import ./desk
import ./interview { SpanFields }
import ./picture/picture { Sample }
import ./rules/answers { Answer, Topic }
import ./wording

pub view Question(topic: Topic) {
  <form class="question" tabindex="-1" on.submit={_ = interview.submit()}>
    <hgroup>
      <h2 id="step-heading" tabindex="-1">{wording.question(topic)}</h2>
      <p>{wording.advice(topic)}</p>
    </hgroup>
    <div class="choices" role="radiogroup" aria-label="What you see">
      for i, answer in wording.choices(topic) key i { <Choice answer={answer}/> }
    </div>
    <div class="where">
      <SpanFields key={interview.times_cleared}/>
      <MarkButtons/>
      if interview.problem is some(problem) {
        <p class="danger" role="alert">{problem.message}</p>
      } else if interview.draft.replaces is none {
        <p class="muted">
          if desk.current.line is none {
            "Pick what you see, and drag along the road or type the distances."
          } else {
            "Pick what you see. Drag, type, or paste “latitude, longitude”."
          }
        </p>
      }
      <NextButton/>
    </div>
    if desk.sheet == :practice { <Coach topic={topic}/> }
  </form>
}

view Choice(answer: Answer) {
  <label class="choice">
    <input
      type="radio"
      name="choice"
      aria-label={wording.name(answer)}
      checked={interview.draft.choice == answer}
      on.change={interview.choose(answer)}
    />
    <Sample answer={answer}/>
    <span><strong>{wording.name(answer)}</strong><small>{wording.clue(answer)}</small></span>
  </label>
}

view MarkButtons() {
  if interview.draft.replaces is some(mark) {
    <button class="primary">"Save change"</button>
    <button type="button" on.click={interview.remove(mark)}>"Remove"</button>
    <button type="button" class="ghost" on.click={interview.drop_draft_quietly()}>"Cancel"</button>
  } else {
    // The second half of a double click would find the next answer, with nothing picked.
    <button class="primary" on.click={if event.click_count > 1 { event.prevent_default() }}>
      "Mark it"
    </button>
    if interview.is_filled_in {
      <button type="button" class="ghost" on.click={interview.clear_form()}>"Clear"</button>
    }
  }
}

// Going on mustn't quietly drop an answer that she has picked.
view NextButton() {
  live is_pending = interview.draft.choice is not none and not interview.draft.is_nothing_to_mark()

  fn go_on() {
    if not @is_pending or interview.submit() { interview.go_on() }
  }

  <button type="button" class="next" on.click={go_on()}>
    if @is_pending { "Mark it and go on" } else { "Go on" }
    <Icon name={icons.arrow_right}/>
  </button>
}
