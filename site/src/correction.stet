// The dialog that corrects one stretch.
import widgets/dialog
import widgets/toasts
import ./desk
import ./losses
import ./rules/answers { Answer, Topic }
import ./rules/distances { span_text }
import ./rules/stretches { Stretch }
import ./rules/survey { Survey }
import ./wording

fn with_corrections(take survey: Survey, stretch: Stretch, corrections: [Answer]) -> Survey {
  survey.correct(stretch.from, stretch.to, corrections)
  survey
}

pub view Correction(stretch: Stretch, on.close) {
  // Only what she changes is stored, since a joined stretch may have several answers to keep.
  var corrections: List<Answer> = []
  live corrected = with_corrections(desk.current.survey, stretch, @corrections)

  task keep_corrections {
    run while @corrected != desk.current.survey

    losses.ask_before_leaving()
  }

  fn pick(topic: Topic, answer: Answer?) {
    @corrections.retain(earlier => earlier.topic() != topic)
    if answer is some(picked) { @corrections.push(picked) }
  }

  fn save() {
    survey = @corrected
    if desk.change(road => road.survey = survey) {
      toasts.show("Corrected {span_text(stretch.from, stretch.to)}.", kind: :success)
    }

    on.close()
  }

  <dialog.Dialog aria-label="Correct a stretch" on.close={on.close()}>
    <form class="stack" on.submit={save()}>
      <hgroup>
        <h2>"Correct {span_text(stretch.from, stretch.to)}"</h2>
        <p>"Your answers about the rest of the road stay as they are."</p>
      </hgroup>
      for topic in Topic.all {
        <AnswerSelect
          topic={topic}
          given={desk.current.survey.shared_answer(topic, stretch.from, stretch.to)}
          on.pick={pick(topic, value)}
        />
      }
      <Preview survey={@corrected} stretch={stretch}/>
      <footer>
        <button type="button" on.click={on.close()}>"Cancel"</button>
        <button class="primary" disabled={@corrected == desk.current.survey}>
          "Save correction"
        </button>
      </footer>
    </form>
  </dialog.Dialog>
}

view AnswerSelect(topic: Topic, given: Answer?, on.pick: Answer?) {
  var name = given.map(wording.name) else ""

  choices = wording.choices(topic)

  <label>
    {wording.question(topic)}
    <select
      value={edit @name}
      on.change={on.pick(choices.first_where(it => wording.name(it) == @name))}
    >
      if given is none { <option value="">"It varies, so leave it as it is"</option> }
      for choice in choices.map(wording.name) { <option value={choice}>{choice}</option> }
    </select>
  </label>
}

// What the stretch will become, which may be joined to a neighbor or come apart.
view Preview(survey: Survey, stretch: Stretch) {
  <div class="preview" role="status">
    for after in stretches.of(survey, desk.current.labels) key after.from {
      if after.to <= stretch.from or stretch.to <= after.from { continue }
      <p>
        <strong>{span_text(after.from, after.to)}</strong>
        for label in after.value.texts() { <code>{label}</code> }
      </p>
    }
  </div>
}
