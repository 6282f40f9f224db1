test "each coat is a deeper yellow than the last" {
  (last, next) = each(List.filled_by(6, k => (yellow(k + 1), yellow(k + 2))))
  expect next.g < last.g and next.b < last.b and next.b < next.g < next.r
}
