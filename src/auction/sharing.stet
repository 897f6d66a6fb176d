// Shares grain among orders that are tied.

type WholeTons = Decimal(0)

// Shares `tons` in proportion to `sizes`. Each share is rounded down, and the tons that are left go
// to those that lost most by that, or to the earlier of two that lost the same.
pub fn share_out(tons: Int, sizes: [Int]) -> List<Int> {
  proved require 0 <= tons <= sizes.sum() and every size in sizes { size >= 0 }
  claim result.size == sizes.size and result.sum() == tons
  claim every i in 0..sizes.size { is_fair(result[i], tons, sizes[i], sizes.sum()) }

  // Rounding up never gives anyone more than they asked for.
  claim every i in 0..sizes.size { 0 <= result[i] <= sizes[i] }

  if tons == 0 { return List.filled(sizes.size, 0) }
  shares =
    WholeTons.units(tons).split_by_weights(sizes) else panic("the sizes add up to more than 0")
  shares.map(share => share.units)
}

// Whether `share` is less than a ton away from `tons * size / whole`.
pub spec fn is_fair(share: Int, tons: Int, size: Int, whole: Int) -> Bool {
  if whole == 0 { return share == 0 }
  (share - 1) * whole < tons * size < (share + 1) * whole
}

expect share_out(60, [100, 50]) == [40, 20]
expect share_out(10, [10, 10, 10]) == [4, 3, 3]
expect share_out(10, [30, 0, 30, 40, 7]) == [3, 0, 3, 4, 0]
expect share_out(2, [1, 1, 1]) == [1, 1, 0]
expect share_out(0, [0, 0]) == [0, 0]
