// An answer that's still being filled in.
import ./answers { Answer, Topic }
import ./survey { Mark, Survey }

pub data Span { from: Size, to: Size }

// `replaces` is the mark that she has opened in order to change it. A distance is none if its field
// is blank, but also if it has stray text that isn't a whole number, such as "460.5".
pub data Draft {
  choice: Answer? = none,
  from: Int? = none,
  to: Int? = none,
  has_stray_text: Bool = false,
  replaces: Mark? = none,
}

pub table Problem | message: Str {
  no_choice       | "First pick what you see."
  no_span         | "Say where it starts and stops, in whole meters."
  backward        | "It has to stop after it starts."
  off_road        | "That runs off the end of the road."
}

// Every part of a road has a kind and a surface, so those questions offer the next part to answer.
// `reached` is how far along she has got, so that a part she can't tell isn't offered at once
// again.
pub fn Draft.new(survey: Survey, topic: Topic, reached: Size = 0) -> Draft {
  claim result.choice is none and result.replaces is none

  // She may mark the offered part without a second look, so it never covers an earlier answer.
  claim if result.from is some(from) and result.to is some(to) {
    reached <= from < to
      and every meter in from..to { survey.said(topic, meter) == some(topic.blank()) }
  }

  open = survey.seen.map(seen => match topic {
    :way => seen.way == :unsure
    :surface => seen.surface == :unsure and seen.sight == :clear
    :sight | :water => false
  })

  next = open.all.first_where(run => run.value and run.to > reached) else return Draft {}
  Draft { from: max(next.from, reached), to: next.to }
}

// In plain view or No water, said of no part of the road, leaves nothing to mark.
pub fn Draft.is_nothing_to_mark(self) -> Bool {
  // This is dropped without a word, so it's never a hidden part, a crossing or a change to a mark.
  claim if result {
    @choice is some(choice) and choice.is_blank() and @replaces is none
  }

  claim if result { @from is none and @to is none and not @has_stray_text }

  self == Draft { choice: :sight(:clear) } or self == Draft { choice: :water(:dry) }
}

pub fn Draft.span(self, length: Size) -> Span fails Problem {
  claim succeeds == (@from is some(from) and @to is some(to) and 0 <= from < to <= length)
  claim if succeeds { @from == result.from and @to == result.to }

  (some(from), some(to)) = (@from, @to) else fail Problem.no_span
  if from >= to { fail Problem.backward }
  if from < 0 or to > length { fail Problem.off_road }
  Span { from, to }
}

pub fn Draft.mark(self, length: Size) -> Mark fails Problem {
  claim succeeds
    == (@choice is not none
      and @from is some(from)
      and @to is some(to)
      and 0 <= from < to <= length)
  claim if succeeds {
    @choice == result.value and @from == result.from and @to == result.to
  }

  choice = @choice else fail Problem.no_choice
  span = @span(length)
  Mark { from: span.from, to: span.to, value: choice }
}
