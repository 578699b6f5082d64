// The sentences and figures that the page shows.
import ./links { Fault }
import ./rules/hall { Candle }

// Lengths are shown to the centimeter, rounded up, as the wax is burned.
fn centimeters(millimeters: Int) -> Int { millimeters.ceil_div(10) }

pub fn meters(millimeters: Int) -> Text {
  "{centimeters(millimeters) / 100}.{(centimeters(millimeters) % 100).zero_pad(2)} m"
}

// This rounds the other way, so that what's walked and what's left add up to the whole candle.
pub fn wax_left(wax: Int, walked: Int) -> Text { meters(wax - 10 * centimeters(walked)) }

fn patches(count: Int) -> Text { count.with_noun("patch", "patches") }

pub fn hidden(count: Int) -> Text {
  "The visitor can't see {patches(count)} from this seat. Click another seat."
}

pub const invitation = "Click the floor to walk there, or drag from the candle."
pub const take_the_seat = "Click the ringed seat first, to move the visitor there."
pub const follow_the_dots = "Click the dots in order, starting from the candle."
pub const blocked = "Something is in the bearer's way. Drag a corner, or undo."

pub fn still_dark(count: Int) -> Text { "{patches(count)} still dark. Walk into a gold wedge." }

pub fn burnt_out(candle: Candle, dark_count: Int) -> Text {
  name = if candle == :short { "short candle" } else { "candle" }
  "The {name} is out, with {patches(dark_count)} still dark. Drag a corner, or undo."
}

pub fn verdict(length: Int, par: Int) -> Text {
  excess = 10 * (centimeters(length) - centimeters(par))
  if excess > 0 {
    "Complete, and {meters(excess)} over the known walk. Drag the corners to shorten it."
  } else if excess == 0 {
    "Complete, and as short as the known walk."
  } else {
    "Complete, and {meters(-excess)} shorter than the known walk!"
  }
}

pub fn against_the_rival(length: Int, to_beat: Int) -> Text {
  excess = 10 * (centimeters(length) - centimeters(to_beat))
  if excess > 0 {
    "Complete, and {meters(excess)} longer than the rival's walk."
  } else if excess == 0 {
    "Complete, and a tie with the rival's walk."
  } else {
    "Complete, and {meters(-excess)} shorter than the rival's walk!"
  }
}

pub const watching = "This is the rival's walk. Yours is as you left it."
pub const unsaved_again = "This best couldn't be saved on this device either."
pub const copied = "Link copied. Send it to a friend."
pub const too_long_to_send = "Your best has over {links.most_corners} corners, so it can't be sent."

pub fn bad_link(fault: Fault) -> Text {
  match fault {
    :no_such_hall => "That link names no hall. They go from 1 to 8."
    :no_such_night =>
      "That link names no night on offer. They go from {links.first_night} to tonight."
    :hall_and_night => "That link names both a hall and a night, so it opens neither."
    :unreadable_walk => "The walk in that link can't be read."
    :too_many_corners => "The walk in that link has over {links.most_corners} corners."
    :no_such_seat => "The walk in that link names a seat that this hall doesn't have."
    :incomplete(lit, all) =>
      "The walk in that link doesn't complete the picture. It lights {lit} of {all}."
  }
}

expect [0, 1, 1050, 12_341].map(meters) == ["0.00 m", "0.01 m", "1.05 m", "12.35 m"]
expect wax_left(15_000, 12_341) == "2.65 m"
expect verdict(13_501, 13_510) == "Complete, and as short as the known walk."
expect verdict(13_500, 13_510) == "Complete, and 0.01 m shorter than the known walk!"
expect against_the_rival(13_511, 13_520) == "Complete, and a tie with the rival's walk."
expect against_the_rival(13_521, 13_520) == "Complete, and 0.01 m longer than the rival's walk."
