fn landed(crew: Crew, rank: Int?, landed_at: Int?) -> Standing {
  Standing { crew, rank, landed_at, miles: 0.0, wears: 0, minutes_aground: 0, takings: 0 }
}

test "the winner is compared with the second boat, and the others with the winner" {
  rows = [
    landed(:nyota, 1, 4800), landed(:upepo, 2, 4830), landed(:bahati, 3, 5160),
    landed(:subira, none, none),
  ]
  expect rows.map(row => margin(rows, row)) == [
    "You landed moments before Upepo.",
    "You landed moments after Nyota.",
    "You landed 6 minutes after Nyota.",
    "Your catch never reached the market.",
  ]
}
