test "strengths that are up to 3 dB apart sound alike" {
  strength_db = u8(each(76, 77, 80, 83, 84))
  expect is_fainter(strength_db, 80) == (strength_db == 76)
  expect is_louder(strength_db, 80) == (strength_db == 84)
  expect is_as_loud(strength_db, 80) == (strength_db is 77..=83)
}
