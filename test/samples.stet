// Keys that several tests play from the start of a tower.

// In tower 4, these end on the last rung that holds. The ladder has a wall behind its foot, so one
// more ↑ is a slip that doesn't move it, at 1:47.
pub const to_last_safe_rung = "→×13 D×3 Space →×6 Space →×4 Z×2 D×3 Z D Z D×2 → Z → Z D → Space ↑×2"
