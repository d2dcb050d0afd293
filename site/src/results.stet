// The last step: the stretches with their labels, and the questions to pass on.
import icons { Icon }
import extra/viewer_parts { CopyButton, Themed }
import ./correction { Correction }
import ./desk
import ./losses { warn }
import ./rules/distances { meters, span_text }
import ./rules/doubts
import ./rules/download
import ./rules/line { Line }
import ./rules/pieces
import ./rules/stretches { Stretch }
import ./rules/texts

pub view Results() {
  <Themed>
    <div class="results">
      <Stretches/>
      <Questions/>
    </div>
  </Themed>
}

view Stretches() {
  var correcting: Stretch? = none

  // Once the road has changed, the stretch that was being corrected may no longer be there.
  task close_correction {
    restart on desk.current

    stretch = @correcting else return
    span = span_text(stretch.from, stretch.to)
    warn("This road has changed, so your correction of {span} wasn’t saved.")
    @correcting = none
  }

  <section>
    <header>
      <h2 id="step-heading" tabindex="-1">
        "{desk.stretches.size.with_noun("stretch", "stretches")} to label"
      </h2>
      <CopyButton label="Copy all stretches" text={() => texts.stretches_text(desk.current)}/>
    </header>
    if desk.current.line is some(traced) {
      <Download traced={traced.value}/>
    } else {
      <p class="muted">
        <span class="splits">{texts.splitting_advice(desk.current)}</span>
        " Paste the labels into your map editor’s tag box."
      </p>
    }
    <ol tabindex="-1">
      for i, stretch in desk.stretches key stretch.from {
        <StretchRow number={i + 1} stretch={stretch} on.correct={@correcting = stretch}/>
      }
    </ol>
    if @correcting is some(stretch) {
      <Correction stretch={stretch} on.close={@correcting = none}/>
    }
  </section>
}

view Download(traced: Line) {
  live changed_keys = stretches.changed_keys(desk.stretches, desk.current.labels)

  fn save_file() {
    text = download.geojson(pieces.split(traced, desk.current.survey, desk.current.labels))
    Files.download(Files.from_bytes(download.file_name(desk.current), "application/geo+json", text))
  }

  <div class="download">
    <button class="primary" on.click={save_file()}>
      <Icon name={icons.download}/>"Download my line"
    </button>
    <p>
      "It’s already split and labeled. "
      <strong>"The file replaces your traced line, and mustn’t be uploaded beside it."</strong>
    </p>
    if not @changed_keys.is_empty() {
      <p class="changed">
        "Check these labels from your line, which are missing or changed on at least one piece:"
        for i, name in @changed_keys key i {
          {if i == 0 { " " } else { ", " }}
          <code>
            {if name.is_blank() { "“{name}”" } else { name }}
          </code>
        }
      </p>
    }
  </div>
}

view StretchRow(number: Int, stretch: Stretch, on.correct) {
  <li class="stretch" id="stretch-{number}" tabindex="-1" class.guessed={stretch.value.is_guess}>
    <span class="numeral">"{number}"</span>
    <div class="extent">
      <h3>{span_text(stretch.from, stretch.to)}</h3>
      <small class="muted">"{meters(stretch.to - stretch.from)} long"</small>
    </div>
    <dl>
      for name, value in stretch.value.labels {
        <dt><code>"{name}={value}"</code></dt>
        <dd>{stretch.value.reason(name)}</dd>
      }
    </dl>
    <div class="actions">
      <button aria-label="Correct stretch {number}" on.click={on.correct()}>
        <Icon name={icons.pencil}/>"Correct"
      </button>
      <CopyButton
        label="Copy stretch {number}"
        is_short={true}
        text={() => texts.labels_text(stretch)}
      />
    </div>
  </li>
}

view Questions() {
  live questions = doubts.questions(desk.current.survey)

  <section class="local">
    <header><h2>"Ask someone local"</h2></header>
    if @questions.is_empty() {
      <p class="muted">"You could see everything, so there’s nothing to ask."</p>
    } else {
      <p class="muted">
        "A picture can’t settle these. Send them to someone who knows the ground."
      </p>
      <ol>
        for i, asked in @questions key i {
          <li>
            <h3>{span_text(asked.from, asked.to)}</h3>
            if texts.whereabouts(desk.current, asked) is some(place) {
              <p class="muted">{place}</p>
            }
            <p>{asked.value.question}</p>
          </li>
        }
      </ol>
      <CopyButton label="Copy the questions" text={() => texts.questions_text(desk.current)}/>
    }
  </section>
}
