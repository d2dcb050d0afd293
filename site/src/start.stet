// The first step, which introduces the practice road or asks about her own.
import icons { Icon }
import uploads { FileButton }
import widgets/dialog
import ./desk
import ./interview
import ./losses { warn }
import ./rules/distances { Length, longest, meters }
import ./rules/line_file
import ./rules/practice
import ./rules/road { Road }

pub view Start() {
  match desk.sheet {
    :practice => <Introduction/>
    :own => <OwnRoad/>
  }
}

action show_finished() {
  skip if running

  if not desk.is_blank and desk.current.survey != practice.solution() {
    if not await dialog.confirm("Replace your practice answers?", accept: "Replace them") { return }
  }

  if desk.change(it => it.survey = practice.solution()) { interview.go_to(:labels) }
}

view Introduction() {
  <div class="stack prose">
    <h2 id="step-heading" tabindex="-1">"One line, but not one set of labels"</h2>
    <p>
      "Say that you’ve traced this road from Kalema to a farm. It turns into a track, crosses "
      "water and vanishes under trees. A relief driver needs to know which part is which, so the "
      "line has to be split wherever something changes."
    </p>
    <p>"Four questions will find those points. It’s always fine to say that you can’t tell."</p>
    <div class="row">
      <button class="primary" on.click={interview.go_on()}>
        "Start labeling" <Icon name={icons.arrow_right}/>
      </button>
      <button on.click={show_finished()}>"See it finished"</button>
    </div>
  </div>
}

// Makes a change that gives the road this length, and tells her if that costs her any answers.
// Returns false if the change wasn't made.
fn change_length(length: Length, make_change: fn(edit Road)) -> ignorable Bool {
  loses_answers = desk.current.survey.has_answers_past(length)
  if not desk.change(make_change) { return false }
  if loses_answers {
    warn("Your answers past {meters(length)} were dropped. Undo brings them back.")
  }

  true
}

fn open_line(name: Str, contents: [u8]) {
  opened = line_file.line_in(contents) catch refusal {
    return warn("{name} wasn’t opened. {refusal.reason}")
  }

  is_same_line = desk.current.line is some(traced) and traced.points == opened.line.points
  if not change_length(opened.line.length, it => it = it.with_line(opened)) { return }
  if not is_same_line and desk.current.survey.has_marks() {
    warn("Your answers are still at their old distances. Check them against this line.")
  }
}

action open_file(file: File) {
  queue if running

  name = Files.name(file)
  contents = await Files.read_bytes(file)
    else return warn("{name} wasn’t opened. It couldn’t be read from your device.")

  // A slow file mustn't land on the practice road.
  if desk.sheet != :own { return warn("{name} wasn’t opened, since you left My road.") }
  open_line(name, contents)
}

view LineButtons() {
  <FileButton
    id="open-line"
    accept=".geojson,.json,.gpx"
    multiple={false}
    on.files={for file in value { open_file(file) }}
  >
    <Icon name={icons.folder_open}/>"Open my line"
  </FileButton>
  if desk.current.line is none {
    <span class="muted">"A GeoJSON or GPX file from your editor"</span>
  } else {
    <button
      type="button"
      class="ghost"
      on.click={
        desk.change(it => it = it.without_line())
        Window.focus("open-line")
      }
    >
      "Remove my line"
    </button>
  }
}

// The browser objects to a bad length only if the form is sent, and she may go on by a tab.
view LengthField() {
  var typed = Length.of(desk.length)

  task follow_road {
    restart on desk.length

    @typed = Length.of(desk.length)
  }

  fn use_typed() {
    if @typed is some(length) {
      change_length(length, it => it.survey.resize(length))
      @typed = Length.of(desk.length)
    } else {
      warn(
        "The length is still {meters(desk.length)}. Give it in whole meters, up to {meters(longest)}."
      )
    }
  }

  <label>
    "Length in meters"
    <input inputmode="numeric" required value={edit @typed} on.change={use_typed()}/>
  </label>
}

// Each field is saved as she leaves it, so she can go on by any of the tabs.
view OwnRoad() {
  var is_typing = false

  task keep_typing {
    run while @is_typing

    losses.ask_before_leaving()
  }

  <form class="stack prose" on.submit={interview.go_on()}>
    <h2 id="step-heading" tabindex="-1">"Which road did you trace?"</h2>
    <p>
      "Keep your imagery open beside this page. The strip above is a sketch, and fills in as you "
      "answer. Name landmarks that someone local would know."
    </p>
    <div class="fields" on.input={@is_typing = true} on.focusout={@is_typing = false}>
      <label>
        "Name"
        <input
          placeholder="Mill Lane"
          value={desk.current.name}
          on.change={desk.change(it => it.name = value)}
        />
      </label>
      if desk.current.line is none {
        <LengthField/>
      } else {
        <label>"Length in meters" <input readonly value="{desk.length}"/></label>
      }
      <label>
        "Landmark at the start"
        <input
          placeholder="the school"
          value={desk.current.start}
          on.change={desk.change(it => it.start = value)}
        />
      </label>
      <label>
        "Landmark at the end"
        <input
          placeholder="the mill"
          value={desk.current.end}
          on.change={desk.change(it => it.end = value)}
        />
      </label>
    </div>
    <div class="row">
      <button class="primary">"Start labeling" <Icon name={icons.arrow_right}/></button>
      <LineButtons/>
    </div>
  </form>
}
