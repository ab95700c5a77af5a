test against_par {
  3, 5 => "Score 3, 2 under par"
  5, 5 => "Score 5, right on par"
  6, 5 => "Score 6, 1 over par"
}
