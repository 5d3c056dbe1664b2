// Finds how much memory a list of times is holding on to, for tests.
import sim
import ./nanos { Nanos }

// No three of these in a row are evenly spaced.
pub fn uneven_time(index: Int) -> Nanos { 10 * index + index % 2 }

// Returns how many uneven times can be pushed before that asks for any memory.
pub fn spare_room(push: fn(Nanos)) -> Int {
  var count = 0
  while sim.bytes_allocated(() => push(uneven_time(count))) == 0 { count += 1 }
  count
}
