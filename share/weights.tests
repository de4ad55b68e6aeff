test "selling exactly the target makes a yes right, and one fewer makes a no right" {
  (met, missed) = (Sales { made: 150, sold: 100 }, Sales { made: 150, sold: 99 })
  expect judge(:yes, 100, :sold(met)) is :right and judge(:no, 100, :sold(met)) is :wrong
  expect judge(:yes, 100, :sold(missed)) is :wrong and judge(:no, 100, :sold(missed)) is :right
  expect judge(each(:yes, :no), 100, each(:undecided, :not_made, :in_production)) is :unjudged
}

test "a weight is kept between one and ten only after the whole sum" {
  expect Score {}.weight() == 5
  expect Score { right: 3, wrong: 1 }.weight() == 7
  expect Score { right: 7, wrong: 1 }.weight() == 10
  expect Score { right: 1, wrong: 7 }.weight() == 1
}

test "a run judges nobody just when it sold out below its target" {
  short_run = Sales { made: 99, sold: 99 }
  expect judge(each(:yes, :no), 100, :sold(each(short_run, Sales { made: 1, sold: 1 })))
    is :unjudged
  expect judge(:yes, 99, :sold(short_run)) is :right and judge(:no, 99, :sold(short_run)) is :wrong

  unsold = each(Sales { made: 99, sold: 98 }, Sales { made: 1, sold: 0 })
  expect judge(:yes, 100, :sold(unsold)) is :wrong and judge(:no, 100, :sold(unsold)) is :right
}
