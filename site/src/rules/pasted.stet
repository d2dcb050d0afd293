// A place that she pastes for a distance.
import unicode
import ./line { Line }
import ./place { place_at }

const farthest = 50.0

pub type Pasted = meter(Size) | too_far | not_a_place

// A place is written as "latitude, longitude".
pub fn meaning_of(pasted: Str, traced: Line) -> Pasted {
  text = unicode.trim(pasted)
  (first, some(second)) = text.cut(',') else return :not_a_place

  // The page itself writes a distance as 1,200.
  if second.size == 3 and "{first}{second}".parse_digits(10) is not none { return :not_a_place }

  (some(latitude), some(longitude)) =
    (unicode.trim(first).to_float(), unicode.trim(second).to_float()) else return :not_a_place
  (meter, gap) = traced.nearest_to(place_at(longitude, latitude) else return :too_far)
  if gap > farthest { :too_far } else { :meter(meter) }
}
