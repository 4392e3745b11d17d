// Brent's way to find when a sequence repeats, if each of its values decides the next.
//
// Each value is compared with a single earlier one that's been saved, since keeping them all would
// take too much memory. That only shows a repeat if the saved value is on the cycle, and is kept
// for a whole period. Neither is known beforehand, so values are saved at steps 1, 3, 7, 15 and so
// on, each of which is later than the last and is kept for twice as long.

// Whether the value at `step` should take the place of the one that was saved.
pub fn should_save(step: Int, saved_at: Int) -> Bool {
  proved require 0 <= saved_at <= step

  step - saved_at > saved_at
}
