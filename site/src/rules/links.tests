import ./examples { call, planned }
import ../sample/cast

expect find_returns([], 30).is_empty()

test "a return on the period's last day is linked, and one a day later isn't" {
  expect find_returns([call(5), call(35)], 30) == [some(1), none]
  expect find_returns([call(5), call(36)], 30) == [none, none]
}

test "a second call on the same day is a return" {
  expect find_returns([call(5), call(5)], 30) == [some(1), none]
}

test "both the address and the fixture have to match" {
  visits = [call(0), call(1, fixture: "Toilet"), call(2, address: "2 Mill Lane"), call(3)]
  expect find_returns(visits, 30) == [some(3), none, none, none]
}

test "a third call is linked to the second, and not to the first as well" {
  visits = [call(0), call(4, plumber: cast.dean), call(9)]
  expect find_returns(visits, 30) == [some(1), some(2), none]
}

test "a planned visit isn't a return, takes no blame and doesn't extend the period" {
  expect find_returns([call(0), planned(3)], 30) == [none, none]
  expect find_returns([call(0), planned(3), call(8)], 30) == [some(2), none, none]
  expect find_returns([call(0), planned(3), call(31)], 30) == [none, none, none]
}
