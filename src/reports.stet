// What a store says of itself, in any format.

pub table Phase | label: Str {
  copying       | "copying"
  building      | "building"
  catching_up   | "catching-up"
}

// A rebuild's phase, the orders in its branch, and how many edits it's behind.
pub data Progress { phase: Phase, weight: Int, behind: Int }

pub data Usage { pages: Int, spare_pages: Int, depth: Int }
