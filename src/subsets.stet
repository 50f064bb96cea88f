// Visits every subset of the numbers below a count, from the smallest subsets to the largest. There
// are 2^count of them, so they're made one at a time.
pub type Subsets { count: Size, upcoming: List<Size>? }

pub fn of(count: Size) -> Subsets { Subsets { count, upcoming: some([]) } }

pub Subsets is Iterator {
  fn next(edit self) -> List<Size>? {
    subset = try @upcoming.take()
    @upcoming = following(subset, @count)
    subset
  }
}

// Advances the last number that has room to, and packs the later ones just after it.
fn following(subset: [Size], count: Size) -> List<Size>? {
  for at, number in reverse subset {
    tail_size = subset.size - at
    if number + tail_size < count { return subset[..at] + run_from(number + 1, tail_size) }
  }

  if subset.size < count { run_from(0, subset.size + 1) } else { none }
}

fn run_from(first: Size, size: Size) -> List<Size> { List.filled_by(size, i => first + i) }

expect "{of(3).list()}" == "[[], [0], [1], [2], [0, 1], [0, 2], [1, 2], [0, 1, 2]]"

test "every subset comes just once" {
  count = each(0..=8)
  subsets = of(count).list()
  expect subsets.size == 1 << count and Set.of(subsets).size == subsets.size
  expect subsets.all(subset => subset.is_sorted() and Set.of(subset).size == subset.size)
  expect subsets.all(subset => subset.all(number => number < count))
}
