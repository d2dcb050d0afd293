// The strip that stands for the road: its picture, a ruler, and a lane for each question.
import ./desk
import ./interview
import ./picking { DragArea, Handles }
import ./picture/picture { Picture }
import ./picture/shape { Shape }
import ./rules/answers { Answer, Topic }
import ./rules/bars { Bar }
import ./rules/distances { meters, span_text }
import ./rules/practice
import ./rules/ruler
import ./rules/runs { Run }
import ./rules/stretches { Stretch }
import ./rules/survey { Mark }
import ./viewport
import ./wording

fn percent(distance: Int) -> F64 { F64(distance) * 100.0 / F64(desk.length) }

// A bar has to be 12 pixels wide to press, and this leaves a little to spare.
const least_pixels = 13

// What the style sheets leave for a lane, or a little less. It isn't measured, since every page
// test would then need Chromium, where they take fifty times as long.
live lane_pixels = {
  margins = if viewport.width <= 640 { 75 } else { 180 }
  shape = if viewport.width >= 900 and desk.current.line is not none { 280 } else { 0 }
  max(min(viewport.width, 1248) - margins - shape, 1)
}

// Bars are laid out in millimeters, since on a short road a meter is many pixels.
fn bars_for<T>(runs: [Run<T>]) -> List<Bar> {
  exact = runs.map(run => Bar { left: run.from * 1000, right: run.to * 1000 })
  length = desk.length * 1000
  bars.widened(exact, length, (length * least_pixels).ceil_div(@lane_pixels))
}

fn bar_percent(millimeters: Int) -> F64 { percent(millimeters) / 1000.0 }

// The shape goes beside the strip, where it doesn't push the question out of the window.
pub view Overview() {
  <div class="overview">
    <Strip/>
    if desk.current.line is some(traced) {
      <div class="map">
        <Shape
          traced={traced.value}
          survey={desk.current.survey}
          hers={desk.current.labels}
          picked={interview.span}
        />
      </div>
    }
  </div>
}

view Strip() {
  live is_asking = interview.step is :ask(_)
  live stretch_bars = bars_for(desk.stretches)

  <section class="strip" aria-label="The road">
    <div class="ends">
      <span><b>"0 m"</b>" {desk.current.start_name()}"</span>
      <span>"{desk.current.end_name()} "<b>{meters(desk.length)}</b></span>
    </div>
    <Scene is_asking={@is_asking}/>
    if @is_asking { <div><Handles/></div> }
    <div class="ruler" aria-hidden="true">
      for tick in ruler.ticks(desk.length) {
        <span style.left="{percent(tick)}%">{tick.with_commas()}</span>
      }
    </div>
    for topic in Topic.all { <Lane topic={topic}/> }
    <span class="lane-name outcome">"Stretches"</span>
    <div class="lane outcome">
      for i, stretch in desk.stretches key stretch.from {
        <StretchBar number={i + 1} stretch={stretch} bar={@stretch_bars[i]}/>
      }
    </div>
    <div class="legend">
      <span class="key">"Seen"</span>
      <span class="key guessed">"Guessed, or of unknown kind"</span>
      if desk.current.survey.has_marks() {
        <span class="tip">"Press any answer above to change it."</span>
      }
    </div>
  </section>
}

view Scene(is_asking: Bool) {
  <div class="scene">
    match desk.sheet {
      :practice => <Picture
        survey={practice.solution()}
        description={practice.description}
        has_homes_at_ends={true}
      />
      :own => <Picture survey={desk.current.survey} description="A sketch of your answers"/>
    }
    for stretch in desk.stretches[1..] key stretch.from {
      <div class="cut" style.left="{percent(stretch.from)}%"></div>
    }
    if interview.span is some(span) {
      <div
        class="selection"
        style.left="{percent(span.from)}%"
        style.width="{percent(span.to - span.from)}%"
      >
        <span>{span_text(span.from, span.to)}</span>
      </div>
    } else if is_asking {
      <p class="prompt">"Drag across the part that you mean"</p>
    }
    if is_asking { <DragArea key={interview.step}/> }
  </div>
}

view Lane(topic: Topic) {
  live is_asked = interview.step == :ask(topic)
  live marks = desk.current.survey.marks(topic)
  live mark_bars = bars_for(@marks)

  <span class="lane-name" class.asked={@is_asked}>{wording.topic_name(topic)}</span>
  <div class="lane lane-{topic.name}" class.asked={@is_asked}>
    if @is_asked { <DragArea/> }
    for i, mark in @marks key mark.from { <MarkBar mark={mark} bar={@mark_bars[i]}/> }
    if topic == :surface { <UnseenParts/> }
  </div>
}

view MarkBar(mark: Mark, bar: Bar) {
  description = "{wording.name(mark.value)}, {span_text(mark.from, mark.to)}"

  <button
    type="button"
    class="bar mark plain"
    aria-label={description}
    data-tip={description}
    style.left="{bar_percent(bar.left)}%"
    style.width="{bar_percent(bar.width())}%"
    style.background-color={color(mark.value)}
    class.open={interview.draft.replaces == mark}
    on.click={interview.reopen(mark)}
  >
    <span>{wording.name(mark.value)}</span>
    <small>{span_text(mark.from, mark.to)}</small>
  </button>
}

// A surface that she gave for a hidden part is kept, but this shows that it doesn't count.
view UnseenParts() {
  live parts =
    desk.current.survey.seen.map(seen => seen.sight != :clear).all.filter(run => run.value)

  for part in @parts key part.from {
    <div
      class="bar unseen"
      style.left="{percent(part.from)}%"
      style.width="{percent(part.to - part.from)}%"
    >
      <small>"Hidden, so no surface"</small>
    </div>
  }
}

view StretchBar(number: Int, stretch: Stretch, bar: Bar) {
  fn show_labels() {
    interview.go_to(:labels)
    Window.focus("stretch-{number}")
  }

  description = "Stretch {number}, {span_text(stretch.from, stretch.to)}"

  <button
    type="button"
    class="bar piece plain"
    class.guessed={stretch.value.is_guess}
    aria-label={description}
    data-tip={description}
    style.left="{bar_percent(bar.left)}%"
    style.width="{bar_percent(bar.width())}%"
    on.click={show_labels()}
  >
    <span>"{number}"</span>
  </button>
}

table color(answer: Answer) -> Literal {
  :way(:road)        => "#f2b95c"
  :way(:street)      => "#f0a391"
  :way(:track)       => "#d3cc84"
  :way(:path)        => "#dbb9e0"
  :sight(:trees)     => "#93c693"
  :sight(:cloud)     => "#cfdbe6"
  :sight(:shadow)    => "#aca7c4"
  :surface(:paved)   => "#b7bcc4"
  :surface(:unpaved) => "#e8c59c"
  :water(:bridge)    => "#97b8ef"
  :water(:ford)      => "#84d2dc"
  :water(:culvert)   => "#aed3c3"
  else               => "#f5dc7a"
}
