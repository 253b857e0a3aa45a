import ./samples { ring, straight }

expect number(-0.001) == "0" and number(2.499) == "2.5" and number(-13.0) == "-13"

test "curves become path commands" {
  expect outline([straight(0.0, 1.0, 2.5, 3.0)]) == "M0 1L2.5 3"
  expect outline([ring(0.0, 0.0, 5.0).part(0.25, 0.0)]) == "M0 5A5 5 0 0 0 5 0"
  expect outline([ring(0.0, 0.0, 5.0).part(0.0, 0.5)]) == "M5 0A5 5 0 0 1 0 5A5 5 0 0 1 -5 0"
}
