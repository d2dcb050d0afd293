import ./picture/picture { Picture }
import ./rules/practice

view Page() {
  <main>
    <header class="masthead">
      <hgroup>
        <h1>"How to Label This Road"</h1>
        <p>
          "Say what you see along a road you’ve traced. Get each stretch’s labels, ready to copy."
        </p>
      </hgroup>
    </header>
    <Picture survey={practice.solution()} description="The practice road" has_homes_at_ends={true}/>
  </main>
}
