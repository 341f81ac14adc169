// How a founder marks a prospect, and where that leaves it once it stops being mentioned.

pub table Mark | label: Str  | is_good_news: Bool {
  warmer       | "Warmer"    | true
  unchanged    | "Unchanged" | false
  cooler       | "Cooler"    | false
  won          | "Won"       | true
  lost         | "Lost"      | false
}

// These are in the order that the chart lists them.
pub table Standing | label: Str               | has_vanished: Bool {
  vanished_warming | "Vanished while warming" | true
  vanished         | "Vanished"               | true
  quiet            | "Missed one update"      | false
  current          | "Still in the story"     | false
  won              | "Won"                    | false
  lost             | "Lost"                   | false
}

// `silence` is how many updates have been published since the one with the prospect's last mark.
pub table standing(last: Mark, silence: Int) -> Standing {
  :won    | _ => :won
  :lost   | _ => :lost
  _       | 0 => :current
  _       | 1 => :quiet
  :warmer | _ => :vanished_warming
  _       | _ => :vanished
}
