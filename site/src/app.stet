import widgets/tabs
import widgets/toasts
import widgets/tooltips
import ./interview { Step }
import ./question { Question }
import ./results { Results }
import ./start { Start }
import ./strip { Strip }
import ./wording

view Page() {
  <main>
    <header class="masthead">
      <hgroup>
        <h1>"How to Label This Road"</h1>
        <p>
          "Say what you see along a road you’ve traced. Get each stretch’s labels, ready to copy."
        </p>
      </hgroup>
    </header>
    <div class="paper"><Strip/></div>
    <div class="paper steps"><Steps/></div>
    <toasts.ToastList/>
    <tooltips.Tooltips/>
  </main>
}

fn step_name(step: Step) -> Text {
  match step {
    :start => "The road"
    :ask(topic) => "{Int(topic) + 1}. {wording.topic_name(topic)}"
    :labels => "Your labels"
  }
}

view Steps() {
  <tabs.Tabs
    id="steps"
    aria-label="Steps"
    items={interview.steps}
    selected={interview.step}
    on.select={interview.go_to(value)}
  >
    view label(step) { {step_name(step)} }
  </tabs.Tabs>
  <tabs.Panel id="steps">
    match interview.step {
      :start => <Start/>
      :ask(topic) => <Question key={topic} topic={topic}/>
      :labels => <Results/>
    }
  </tabs.Panel>
}
