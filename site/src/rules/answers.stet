// The four questions that are asked about a road, and what a volunteer can answer.
import json { Json }

pub type Topic = way | sight | surface | water

pub type Way = road | street | track | path | unsure
pub type Sight = trees | cloud | shadow | clear
pub type Surface = paved | unpaved | unsure
pub type Water = bridge | ford | culvert | unsure | dry

pub Way is Json
pub Sight is Json
pub Surface is Json
pub Water is Json

pub type Answer = way(Way) | sight(Sight) | surface(Surface) | water(Water)

pub fn Answer.topic(self) -> Topic {
  match self {
    :way(_) => :way
    :sight(_) => :sight
    :surface(_) => :surface
    :water(_) => :water
  }
}

// The answer that stands wherever she hasn't marked anything.
pub fn Topic.blank(self) -> Answer { Seen {}.answer_to(self) }

// Nothing is taken for granted but that the road is visible and dry.
claim Topic.way.blank() == :way(:unsure) and Topic.surface.blank() == :surface(:unsure)
claim Topic.sight.blank() == :sight(:clear) and Topic.water.blank() == :water(:dry)

pub fn Answer.is_blank(self) -> Bool { self == @topic().blank() }

// All that she has said about one spot on the road.
pub data Seen is Json {
  way: Way = :unsure,
  sight: Sight = :clear,
  surface: Surface = :unsure,
  water: Water = :dry,
}

pub fn Seen.answer_to(self, topic: Topic) -> Answer {
  claim result.topic() == topic

  // The claims on a survey read her answers through this, so it's tied to the fields here.
  claim match result {
    :way(way) => topic == :way and way == @way
    :sight(sight) => topic == :sight and sight == @sight
    :surface(surface) => topic == :surface and surface == @surface
    :water(water) => topic == :water and water == @water
  }

  match topic {
    :way => :way(@way)
    :sight => :sight(@sight)
    :surface => :surface(@surface)
    :water => :water(@water)
  }
}

pub fn Seen.answered(self, answer: Answer) -> Seen {
  // An answer to one question never changes the answer to another.
  claim every topic: Topic {
    result.answer_to(topic) == if topic == answer.topic() { answer } else { @answer_to(topic) }
  }

  match answer {
    :way(way) => Seen { ..self, way }
    :sight(sight) => Seen { ..self, sight }
    :surface(surface) => Seen { ..self, surface }
    :water(water) => Seen { ..self, water }
  }
}
