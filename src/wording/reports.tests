test "a scatter figure has one decimal, up to 999.9" {
  expect [0.0, 0.04, 6.25, 41.16, 999.9, 999.9499999999999].map(scatter_figure)
    == ["0.0%", "0.0%", "6.3%", "41.2%", "999.9%", "999.9%"]
  expect scatter_figure(each(999.95, 1000.0, 1e300, F64.infinity())) == ">999.9%"
}
