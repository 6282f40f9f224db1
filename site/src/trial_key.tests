import ./helpers { poured_at }

test "a new key has its trial's number, and differs from that of another trial with the number" {
  key = of(poured_at(7))
  expect first_number(key) == 7 and key != of(Trial { ..poured_at(8), number: 7 })
  expect tie_rank("7") < tie_rank(key)
}

test allows {
  "7-a", 6   => false
  "7-a", 7   => true
  "7-a", 8   => true
  "7", 6     => false
  "7", 7     => true
  "7", 8     => false
  "07", 7    => false
  "-7", 7    => false
  "scrap", 0 => false
}
