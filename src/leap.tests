import ./model
import ./samples { Held, SmallRows, small_census, with_present }

type NearbySize = Int where 0 <= it <= 30

test "no size that's leapt over turns safe in the model" (
  rows: SmallRows,
  held: Held,
  method: Method,
  smaller: NearbySize,
  larger: NearbySize,
) {
  read = with_present(small_census(rows), held.map(seats => Int(seats)))
  if not cannot_turn_safe(read, method, smaller, larger) { return }
  for before in smaller..larger {
    expect model.is_safe(read.regions, method, before)
      or not model.is_safe(read.regions, method, before + 1)
  }
}
