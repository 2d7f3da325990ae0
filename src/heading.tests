test "a number in the heading has a sign only if it rounds to below 0" {
  places = each(-3..20)
  share = each(-12.0, -0.6, -0.4, -1e-9, -0.0, 0.4, 0.6)
  expect rounded(share / 10.0.powi(max(places, 0)), places).starts_with("-") == (share < -0.5)
}
