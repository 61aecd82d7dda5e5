// How long one aircraft has to stay behind another. The numbers are invented for the classroom, and
// all times in the rules are whole seconds.

pub table Weight | label: Str | letter: Str {
  light          | "Light"    | "L"
  medium         | "Medium"   | "M"
  heavy          | "Heavy"    | "H"
  super          | "Super"    | "S"
}

// Even with no wake to avoid, an aircraft needs this long to slow down and leave the runway.
pub const shortest_gap = 60
pub const longest_gap = 240

pub type Gap = Int where shortest_gap <= it <= longest_gap

pub table gap(leader: Weight, follower: Weight) -> Gap {
  :super  | :light  => 240
  :super  | :medium => 140
  :super  | :heavy  => 110
  :super  | :super  => 80
  :heavy  | :light  => 180
  :heavy  | :medium => 120
  :heavy  | :heavy  => 80
  :medium | :light  => 80
  _       | _       => 60
}

// A smaller follower never needs less room, and a larger leader never leaves less wake.
claim every small: Weight {
  every large: Weight {
    every other: Weight {
      if Int(small) <= Int(large) {
        gap(other, small) >= gap(other, large) and gap(large, other) >= gap(small, other)
      }
    }
  }
}

// A Medium fits between a Super and a Light with time to spare. That's why an aircraft has to look
// at all those ahead of it, and not just the last.
claim gap(:super, :medium) + gap(:medium, :light) < gap(:super, :light)
