test piece_name {
  0       => "piece-00000.json"
  99_999  => "piece-99999.json"
  100_000 => "piece-100000.json"
}
