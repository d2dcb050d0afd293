// How the page puts its questions and their answers.
import ./rules/answers { Answer, Sight, Surface, Topic, Water, Way }

pub table topic_name(topic: Topic) -> Str {
  :way     => "Kind"
  :sight   => "Hidden"
  :surface => "Surface"
  :water   => "Water"
}

pub table question(topic: Topic) -> Str {
  :way     => "What kind of way is it?"
  :sight   => "Does it vanish anywhere?"
  :surface => "What is the surface?"
  :water   => "Does it cross any water?"
}

pub table advice(topic: Topic) -> Str {
  :way     => "Go by its width and by what it leads to. If it changes, mark each part."
  :sight   => "Mark where you had to guess the line. If you can see all of it, go on."
  :surface => "Only say what you can see. A hidden part never gets a surface label."
  :water   => "Mark each crossing from bank to bank. If there are none, go on."
}

pub fn choices(topic: Topic) -> List<Answer> {
  match topic {
    :way => Way.all.map(way => Answer.way(way))
    :sight => Sight.all.map(sight => Answer.sight(sight))
    :surface => Surface.all.map(surface => Answer.surface(surface))
    :water => Water.all.map(water => Answer.water(water))
  }
}

pub fn name(answer: Answer) -> Text { describe(answer).0 }

// What to look for in a picture.
pub fn clue(answer: Answer) -> Text { describe(answer).1 }

table describe(answer: Answer) -> (Text, Text) {
  :way(:road)        => ("Road", "Wide and even. Links one place to another.")
  :way(:street)      => ("Street", "Runs between homes, in a town or village.")
  :way(:track)       => ("Track", "Two wheel ruts, leading to fields or forest.")
  :way(:path)        => ("Path", "A single thin line, too narrow for a car.")
  :way(:unsure)      => ("Can’t tell", "Leave it for someone who knows.")
  :sight(:trees)     => ("Trees", "It goes under the canopy.")
  :sight(:cloud)     => ("Cloud", "Cloud or smoke covers it.")
  :sight(:shadow)    => ("Shadow", "The picture is too dark or blurred.")
  :sight(:clear)     => ("In plain view", "You can follow it with your eye.")
  :surface(:paved)   => ("Paved", "An even gray, with crisp edges.")
  :surface(:unpaved) => ("Unpaved", "The color of the soil, with soft edges.")
  :surface(:unsure)  => ("Can’t tell", "No label is better than a wrong one.")
  :water(:bridge)    => ("Bridge", "A straight deck that casts a shadow.")
  :water(:ford)      => ("Ford", "It widens, and dips into the water.")
  :water(:culvert)   => ("Culvert", "Water passes under, with no deck.")
  :water(:unsure)    => ("Guess", "It must cross, but you can’t see how.")
  :water(:dry)       => ("No water", "Dry ground all the way.")
}
