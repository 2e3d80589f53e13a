import ./samples { ann, work }

test "a promise covers the work and exactly the days of its wait" {
  promised = work(1, 10, 12, 30)
  expect first_breach(ann, work(2, 5, 9, none), promised, 0) is none
  expect first_breach(ann, work(2, 5, 10, none), promised, 0) == 10
  expect first_breach(ann, work(2, 42, 50, none), promised, 0) == 42
  expect first_breach(ann, work(2, 43, 50, none), promised, 0) is none
}

test "a wait of no days covers the work, and no promise covers nothing" {
  expect first_breach(ann, work(2, 12, 13, none), work(1, 10, 12, 0), 0) == 12
  expect first_breach(ann, work(2, 13, 13, none), work(1, 10, 12, 0), 0) is none
  expect first_breach(ann, work(2, 12, 13, none), work(1, 10, 12, none), 0) is none
}

test "a breach begins when the companies start to compete" {
  promised = work(1, 10, 12, 30)
  expect first_breach(ann, work(2, 20, 25, none, entered: 23), promised, 0) == 23
  expect first_breach(ann, work(2, 20, 25, none, entered: 26), promised, 0) is none
  expect first_breach(ann, work(1, 20, 25, none), promised, 0) is none
}

test "breaches before a given day are left out" {
  expect first_breach(ann, work(2, 20, 25, none), work(1, 10, 12, 30), 25) == 25
  expect first_breach(ann, work(2, 20, 25, none), work(1, 10, 12, 30), 26) is none
}
