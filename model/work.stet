// Counts the planner's work, so that a limit on it gives the same plan on every machine.
//
// A function whose work counts takes `edit work: Work`, and passes that on to what it calls. A loop
// over rows or the like calls `spend`, and a loop that can give up asks `is_used_up` on each pass.
// The amounts decide where a limit is reached, so changing one changes which plans come back.

// What it costs to deal with one of each, compared with passing over a row.
pub table Chore | cost: Int {
  row           | 1
  hole          | 1    // Passing over one of a region's holes.
  entry         | 2    // Looking at one of an ordering's entries, rows or quotes.
  held_up_slot  | 4    // Seeing whether a write has freed a slot.
  lookup        | 40   // Adding a pattern to a set, or looking for one there.
  cut           | 200  // Cutting a part out of a region.
}

pub type Work { pub readonly spent: Int = 0, limit: Int }

pub fn Work.limited_to(limit: Int) -> Work { Work { limit } }

pub fn Work.unlimited() -> Work { Work.limited_to(Int.max_value()) }

// It can go past the limit, since a check that has begun always finishes.
pub fn Work.spend(edit self, chore: Chore, count: Int = 1) { @spent += chore.cost * count }

pub fn Work.is_used_up(self) -> Bool { @spent >= @limit }
