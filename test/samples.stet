// Keys that several tests play from the start of a tower.

// In tower 4, these end on the last rung that holds. The ladder has a wall behind its foot, so one
// more ↑ is a slip that doesn't move it, at 1:47.
pub const to_last_safe_rung = "→×13 D×3 Space →×6 Space →×4 Z×2 D×3 Z D Z D×2 → Z → Z D → Space ↑×2"

// In tower 5095, these put a needless sandbag under two leans, and end between them.
pub const between_two_sandbags =
  "→×13 D×5 Space →×8 Space →×19 Z D×4 Z D Z D Z → Z → Z → Z×6 Space B ↑×9 ← Space "
    + "Z ← Z ← Z ←×4 Z ←×3 A×10 Space ←×6 Space ←×5 X A×2 X A X A X ← X ← X ← X×6 Space B "
    + "Space Z →×2 Z → Z → Z → Z → Z → Z×2 → Z×4 D×4 Space →×8"

// In tower 15, these end with a slip at 1:40. The ladder has a drop behind its foot, and stays put.
pub const jolt_by_a_drop = "→×13 D×3 Space →×6 Space → Z D×2 Z×3 D×4 Z →×2 Space ↑×2"
