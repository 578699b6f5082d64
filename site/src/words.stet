// The sentences and figures that the page shows.
import ./rules/walk { Ending }

// Lengths are shown to the centimeter, rounded up, as the wax is burned.
pub fn centimeters(millimeters: Int) -> Int { millimeters.ceil_div(10) }

pub fn meters(millimeters: Int) -> Text {
  "{centimeters(millimeters) / 100}.{(centimeters(millimeters) % 100).zero_pad(2)} m"
}

// This rounds the other way, so that what's walked and what's left add up to the whole candle.
pub fn wax_left(wax: Int, walked: Int) -> Text { meters(wax - 10 * centimeters(walked)) }

pub fn patches(count: Int) -> Text { count.with_noun("patch", "patches") }

pub fn hidden(count: Int) -> Text {
  "The visitor can't see {patches(count)} from this seat. Click another seat."
}

pub fn progress(ending: Ending, dark_count: Int, has_begun: Bool) -> Text {
  match ending {
    :unfinished if not has_begun => "Click the floor to walk there, or drag from the candle."
    :unfinished => "{patches(dark_count)} still dark. Walk into a gold wedge."
    :complete => "The picture is complete. Drag the corners to find a shorter walk."
    :burnt_out =>
      "The candle is out, with {patches(dark_count)} still dark. Drag a corner, or undo."
    :blocked => "Something is in the bearer's way. Drag a corner, or undo."
  }
}

expect [0, 1, 1050, 12_341].map(meters) == ["0.00 m", "0.01 m", "1.05 m", "12.35 m"]
expect wax_left(15_000, 12_341) == "2.65 m"
