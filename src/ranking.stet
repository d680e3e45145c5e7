// The order of both the picture's list and the report's.

// The positions of the amounts, starting with the largest.
pub fn largest_first(amounts: [Int]) -> List<Int> {
  // Each is listed once.
  claim is_permutation(result, range_list(0, amounts.size))
  claim every index in result { 0 <= index < amounts.size }

  // Those that tie keep their order.
  claim every later in 0..result.size {
    every earlier in 0..later {
      lead = amounts[result[earlier]] - amounts[result[later]]
      lead > 0 or (lead == 0 and result[earlier] < result[later])
    }
  }

  List.filled_by(amounts.size, index => index).sorted_by(index => -amounts[index])
}

expect largest_first([5, 7, 0, 5]) == [1, 0, 3, 2]
