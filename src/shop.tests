import ./fixtures { micrometer, shop_of, to_lab }

test "a gauge that meets a need exactly, or exceeds it, covers it" {
  expect micrometer().covers(micrometer())
  expect micrometer(-5, 50, 0.001).covers(micrometer())
}

test "a gauge that falls short of a need in any way doesn't cover it" {
  need = each(
    micrometer(low: -0.000000001),
    micrometer(high: 25.000000001),
    micrometer(accuracy: 0.001999999),
    Capability { ..micrometer(), unit: "in" },
    Capability { ..micrometer(), kind: "bore gauge" },
  )
  expect not micrometer().covers(need)
}

test "a parcel that's due back on a closed day comes on the next shipping day" {
  expect shop_of([], []).return_day(to_lab(0, 1)) == 8
  expect Shop { ..shop_of([], []), closed: Set.of([8]) }.return_day(to_lab(0, 1)) == 11
}
