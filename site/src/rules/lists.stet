// Lists that have each item once, in the order that it first came.

pub fn without_repeats<T: Equal + Copy>(items: [T]) -> List<T> {
  claim every it: T { result.has(it) == items.has(it) }

  united([], items)
}

// Adds to `items` those of `more` that aren't among them yet.
pub fn united<T: Equal + Copy>(items: [T], more: [T]) -> List<T> {
  claim every it: T { result.has(it) == (items.has(it) or more.has(it)) }

  var all: List<T> = items
  for item in more {
    if not all.has(item) { all.push(item) }
  }

  all
}

expect without_repeats([3, 1, 3, 2, 1]) == [3, 1, 2]
expect united([3, 1], [2, 1, 2]) == [3, 1, 2]
