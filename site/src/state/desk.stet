// The sheet that's open, and all that follows from it.
import ../lesson/examples
import ../rules/plan { combine }

pub var sheet = examples.minuet()
pub live notes = @sheet.notes()
pub live combined = combine(@sheet.hand, @notes)
