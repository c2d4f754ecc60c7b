const ten = 10

type Closed = Int where -3 <= it <= ten

test "a type's limits are the first and last numbers that it allows" {
  expect limits_of<Closed>() == Limits { low: -3, high: 10 }
}
