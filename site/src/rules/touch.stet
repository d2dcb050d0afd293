// When a move of the handles counts. The browser moves a handle as soon as a finger lands, and may
// go on as the page scrolls. So that counts only once the finger slides sideways, or taps.

// With a mouse or the keys, the finger is always lifted.
pub type Finger = lifted | resting | sliding | scrolling

pub type Happening =
  | lands
  | stops_glide  // It lands on a page that's still gliding from a swipe.
  | handle_moves
  | slides_sideways
  | page_scrolls
  | taps            // It lets go of a handle whose move hasn't counted yet.
  | is_interrupted  // The browser takes it over, usually to scroll.
  | lifts

pub type Response =
  | nothing
  | count      // Her draft gets the handles' distances.
  | put_back   // The handles go back to her draft's distances.
  | take_back  // Her draft goes back to what the latest press found, and so do the handles.

pub table next(finger: Finger, happening: Happening) -> (Finger, Response) {
  _          | :lands           => (:resting, :nothing)
  _          | :stops_glide     => (:scrolling, :nothing)
  :resting   | :handle_moves    => (:resting, :nothing)
  :scrolling | :handle_moves    => (:scrolling, :put_back)
  _          | :handle_moves    => (finger, :count)
  :lifted    | :slides_sideways => (:lifted, :nothing)
  _          | :slides_sideways => (:sliding, :nothing)
  _          | :page_scrolls    => (:scrolling, :put_back)
  _          | :taps            => (finger, :count)
  :lifted    | :is_interrupted  => (:lifted, :take_back)
  _          | :is_interrupted  => (:scrolling, :take_back)
  _          | :lifts           => (:lifted, :put_back)
}
