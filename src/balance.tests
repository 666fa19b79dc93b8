test is_due {
  75, 25, 180   => false
  750, 250, 180 => false
  751, 250, 180 => true
  250, 751, 180 => true
  45, 45, 180   => true
  45, 46, 180   => false
  0, 0, 4       => true
}
