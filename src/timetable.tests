import ./helpers { row }

test "a new table keeps the first rows that fit" {
  rows = [row(1, 2, 3), row(4, 5, 6), row(7, 8, 9)]
  expect Timetable(rows, 2).rows == [row(1, 2, 3), row(4, 5, 6)]
  expect Timetable(rows, 5).rows == rows
}

test "a value is taken up to each end of its range, and refused beyond it" {
  field = each(Field.all)
  var plan = Timetable([row(10, 20, 30)], 3)
  plan.set(0, field, field.low)
  plan.set(0, field, field.high)
  expect plan.set(0, field, each(field.low - 1, field.high + 1)) fails Refusal.out_of_range(_)
  expect plan.rows[0].get(field) == field.high
}

test "splitting shares a row's time, until it's a second or the table is full" {
  var plan = Timetable([row(3, 20, 30), row(9, 90, 0)], 4)
  plan.split(0)
  expect plan.rows == [row(2, 20, 30), row(1, 20, 30), row(9, 90, 0)]
  expect plan.split(1) fails Refusal.too_short
  plan.split(0)
  expect plan.rows == [row(1, 20, 30), row(1, 20, 30), row(1, 20, 30), row(9, 90, 0)]
  expect plan.split(each(0, 3)) fails Refusal.full
}

test "any row can be deleted but the only one" {
  var plan = Timetable([row(3, 20, 30), row(9, 90, 0)], 4)
  plan.delete(0)
  expect plan.rows == [row(9, 90, 0)]
  expect plan.delete(0) fails Refusal.last_row
}

test "a row starts when those above it have ended" {
  rows = [row(3, 20, 30), row(9, 90, 0)]
  expect [start_time(rows, 0), start_time(rows, 1), start_time(rows, 2)] == [0, 3, 12]
}
