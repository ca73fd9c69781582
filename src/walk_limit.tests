import ./samples { TotalsWithWalk, front_with_walks }

fn limit_for(offers: [TotalsWithWalk]) -> Minutes { by_default(front_with_walks(offers)) }

test "the limit is 30, unless every fastest journey walks more" {
  expect limit_for([]) == 30
  expect limit_for([((60, 100, 1), 0), ((90, 50, 1), 80)]) == 30
  expect limit_for([((60, 100, 1), 30)]) == 30
  expect limit_for([((60, 100, 1), 31), ((61, 100, 1), 0)]) == 31
}

test "the fastest journey that walks least sets the limit, even if it's dearer" {
  expect limit_for([((60, 50, 1), 50), ((60, 100, 2), 40)]) == 40
  expect limit_for([((60, 50, 1), 50), ((60, 100, 2), 10)]) == 30
}
