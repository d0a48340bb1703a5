test "disabled faults never fail, and never grow" {
  var faults = Faults.disabled()
  for _ in 0..100 { expect not faults.should_fail("write") }
  expect faults.path.is_empty()
}
