import ./samples { Totals, front_of }

fn limit_for(offers: [Totals]) -> Minutes { by_default(front_of(offers)) }

test "the limit is 30, unless every fastest journey walks more" {
  expect limit_for([]) == 30
  expect limit_for([
    Totals { minutes: 60, fare: 100, rides: 1 },
    Totals { minutes: 90, fare: 50, rides: 1, walking: 80 },
  ]) == 30
  expect limit_for([Totals { minutes: 60, fare: 100, rides: 1, walking: 30 }]) == 30
  expect limit_for([
    Totals { minutes: 60, fare: 100, rides: 1, walking: 31 },
    Totals { minutes: 61, fare: 100, rides: 1 },
  ]) == 31
}

test "the fastest journey that walks least sets the limit, even if it's dearer" {
  expect limit_for([
    Totals { minutes: 60, fare: 50, rides: 1, walking: 50 },
    Totals { minutes: 60, fare: 100, rides: 2, walking: 40 },
  ]) == 40
  expect limit_for([
    Totals { minutes: 60, fare: 50, rides: 1, walking: 50 },
    Totals { minutes: 60, fare: 100, rides: 2, walking: 10 },
  ]) == 30
}
