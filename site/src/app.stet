import widgets/dialog
import widgets/shortcuts { Command }
import widgets/tabs
import widgets/toasts
import widgets/tooltips
import ./desk
import ./interview { Step }
import ./question { Question }
import ./results { Results }
import ./rules/line_file
import ./rules/road
import ./start { Start }
import ./strip { Overview }
import ./toolbar { Toolbar }
import ./wording

// No control, even one that's added later, starts a road over without asking.
claim before desk.start_over() { dialog.confirm returned true }

// A line is put on her road only if it's the one that was read from a file, and not refused.
claim before road.Road.with_line(_, opened) { line_file.line_in returned opened }

// Nothing goes around the desk, which keeps the undo and looks out for other tabs' work.
claim never uses Storage.set except [desk.change, desk.step_back, desk.step_forward, desk.turn_to]

// No file that the page makes has a name that's too long to save. rules/download.stet says why.
claim before Files.from_bytes(name, _, _) { name.size + ".crdownload".size + " (100)".size <= 255 }

type Shortcut = undo | redo

const commands = [
  Command { id: Shortcut.undo, label: "Undo", keys: "mod+z" },
  Command { id: Shortcut.redo, label: "Redo", keys: "mod+shift+z" },
]

view Page() {
  var listener = shortcuts.Listener()

  fn press(key: KeyEvent) {
    match @listener.press(key, commands) else return {
      :undo => desk.step_back()
      :redo => desk.step_forward()
    }
  }

  <main on.keydown={press(event)}>
    <header class="masthead">
      <hgroup>
        <h1>"How to Label This Road"</h1>
        <p>
          "Say what you see along a road you’ve traced. Get each stretch’s labels, ready to copy."
        </p>
      </hgroup>
      <Toolbar/>
    </header>
    if desk.was_unreadable {
      <p class="alert warning">
        "What was saved for this road couldn’t be read, so it isn’t being used."
      </p>
    }
    <div class="paper"><Overview/></div>
    <div class="paper steps"><Steps/></div>
    <dialog.ConfirmDialog/>
    <toasts.ToastList/>
    <tooltips.Tooltips/>
  </main>
}

fn step_name(step: Step) -> Text {
  match step {
    :start => "The road"
    :ask(topic) => "{Int(topic) + 1}. {wording.topic_name(topic)}"
    :labels => "Your labels"
  }
}

view Steps() {
  <tabs.Tabs
    id="steps"
    aria-label="Steps"
    items={interview.steps}
    selected={interview.step}
    on.select={interview.go_to(value)}
  >
    view label(step) { {step_name(step)} }
  </tabs.Tabs>
  <tabs.Panel id="steps">
    match interview.step {
      :start => <Start/>
      :ask(topic) => <Question key={topic} topic={topic}/>
      :labels => <Results/>
    }
  </tabs.Panel>
}
