// What a ray pays for the walls that it touches. Touches that overlap or adjoin are one crossing,
// which costs the greatest of their losses.
import ./decibels { Loss }

// A wall covers the positions `start..end` along a ray.
pub data Touch { start: Int, end: Int, loss: Loss } where start < end

pub fn total_loss(take touches: List<Touch>) -> Int {
  touches.sort_by_int(touch => touch.start)

  // The latest crossing ends at `reach`, and `charged` is the part of the total that's for it.
  var total = 0, charged = 0, reach = Int.min_value()
  for touch in touches {
    if touch.start > reach { charged = 0 }
    if touch.loss > charged {
      total += touch.loss - charged
      charged = touch.loss
    }

    reach = max(reach, touch.end)
  }

  total
}
