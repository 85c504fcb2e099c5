// Gives everyone a strip of the poster to keep their face and name in.

pub data Column { left: Int, right: Int }

pub fn Column.middle(self) -> F64 { F64(@left + @right) / 2 }

// Centers the columns side by side on the poster, in order.
pub fn lay_out(widths: [Size], poster_width: Int) -> List<Column> {
  require widths.sum() <= poster_width

  claim result.size == widths.size
  claim every i, column in result { column.right - column.left == widths[i] }
  claim every column in result { 0 <= column.left and column.right <= poster_width }
  claim every i in 0..result.size {
    every j in 0..i { result[j].right <= result[i].left }
  }

  start = (poster_width - widths.sum()) / 2
  var columns = List<Column>(), left = start
  for index, width in widths {
    invariant columns.size == index and left == start + widths[..index].sum()
    invariant every column in columns { 0 <= column.left and column.right <= left }

    columns.push(Column { left, right: left + width })
    left += width
  }

  columns
}

expect lay_out([10, 30], 60) == [Column { left: 10, right: 20 }, Column { left: 20, right: 50 }]
