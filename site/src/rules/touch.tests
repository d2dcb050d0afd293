// What comes of each thing that happens, beginning with no finger down.
fn responses(happenings: List<Happening>) -> Text {
  var finger = Finger.lifted, names = List<Text>()
  for happening in happenings {
    (after, response) = next(finger, happening)
    finger = after
    names.push(response.name)
  }

  names.join(" ")
}

test responses {
  // A mouse drags a handle.
  [:handle_moves, :slides_sideways, :handle_moves]         => "count nothing count"
  // A finger taps the track, or slides a handle.
  [:lands, :handle_moves, :taps, :lifts]                   => "nothing nothing count put_back"
  [:lands, :handle_moves, :slides_sideways, :handle_moves] => "nothing nothing nothing count"
  // It scrolls, and afterward a key moves a handle.
  [:lands, :is_interrupted, :handle_moves]                 => "nothing take_back put_back"
  [:lands, :page_scrolls, :handle_moves]                   => "nothing put_back put_back"
  [:stops_glide, :handle_moves, :lifts, :handle_moves]     => "nothing put_back put_back count"
  // A mouse that's interrupted doesn't leave the handles stuck.
  [:is_interrupted, :handle_moves]                         => "take_back count"
}
