// On the practice road, she can ask how her answers compare with an experienced mapper's.
import icons { Icon }
import ./desk
import ./rules/answers { Answer, Topic }
import ./rules/distances { span_text }
import ./rules/practice

table hint(missed: Answer) -> Str {
  :way(:road)      => "All of that part is wide and even, and leads out of the village."
  :way(_)          => "All of that part is two ruts, which lead to a farm."
  :sight(:clear)   => "You can follow the way for all of that part."
  :sight(_)        => "The ruts go under a canopy there."
  :surface(:paved) => "It’s an even gray there, even over the bridge."
  :surface(_)      => "It’s the color of the soil there."
  :water(:bridge)  => "There’s a straight deck, with a shadow on the water."
  :water(:ford)    => "The ruts widen and dip into the stream, and there’s no deck."
  :water(:dry)     => "No stream meets the road there."
  :water(_)        => "A stream goes into the trees and out again, but you can’t see how the track crosses."
}

pub view Coach(topic: Topic) {
  var is_checking = false

  <div class="coach" role="status">
    <Icon name={icons.graduation_cap}/>
    if not @is_checking {
      <button type="button" class="link" on.click={@is_checking = true}>"Check my answers"</button>
    } else if practice.first_miss(desk.current.survey, topic) is some(missed) {
      <p>"Look again at {span_text(missed.from, missed.to)}. {hint(missed.value)}"</p>
      <button type="button" class="link" on.click={desk.change(it => it.survey.add(missed))}>
        "Show me"
      </button>
    } else {
      <p class="success">"That’s how an experienced mapper would see it."</p>
    }
  </div>
}
