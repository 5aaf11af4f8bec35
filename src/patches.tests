// Each digit is a cell's passes, and a dot is unpaved. A cell's column stands for its distance, and
// its row for its offset.
fn strips_of(picture: [Text]) -> List<Strip> {
  var strips = List<Strip>()
  for row, line in picture {
    var column = 0
    for alike in line.bytes.chunks_by(mark => mark) {
      strips.push(Strip {
        first: Cell { row, column },
        cells: alike.size,
        passes: alike[..1].to_int(),
        extent: Extent { from: column, to: column + alike.size - 1, left: row, right: row },
      })

      column += alike.size
    }
  }

  strips
}

fn sizes(picture: [Text]) -> List<Int> { find(strips_of(picture), 2).map(patch => patch.cells) }

test "there's no patch where all is compacted or unpaved" {
  expect sizes([]).is_empty() and sizes(["23.", "..9"]).is_empty()
}

test "cells that meet only at a corner are separate patches" {
  expect sizes(["120", "202"]) == [1, 1, 1]
}

test "patches are in order along the road, and each points to its worst cell" {
  expect find(strips_of(["22121", "12101"]), 2) == [
    Patch {
      cells: 1,
      extent: Extent { from: 0, to: 0, left: 1, right: 1 },
      fewest_passes: 1,
      worst: Cell { row: 1, column: 0 },
    },
    Patch {
      cells: 5,
      extent: Extent { from: 2, to: 4, left: 0, right: 1 },
      fewest_passes: 0,
      worst: Cell { row: 1, column: 3 },
    },
  ]
}

test "a long patch comes before a short one that starts later and ends sooner" {
  expect sizes(["212", "222", "111"]) == [3, 1]
}

test "a patch's extent takes in all of its cells" {
  expect find(strips_of(["212", "111", "212"]), 2).map(patch => patch.extent)
    == [Extent { from: 0, to: 2, left: 0, right: 2 }]
}

// Removes the patch that has this cell from `short`, and returns its size.
fn flood(edit short: Set<(Int, Int)>, row: Int, column: Int) -> Int {
  if not short.has((row, column)) { return 0 }
  _ = short.swap_remove((row, column))

  var size = 1
  for (down, across) in [(0, 1), (0, -1), (1, 0), (-1, 0)] {
    size += flood(edit short, row + down, column + across)
  }

  size
}

type Mark = Int where 0 <= it <= 3

test "the patches are those that a flood fill finds" (marks: [[Mark; 8]; 6]) {
  picture = marks.map(row => row.map(mark => "012."[mark..mark + 1]).join(""))
  var short = Set<(Int, Int)>()
  for row, line in marks {
    for column, mark in line {
      if mark < 2 { short.add((row, column)) }
    }
  }

  for patch in find(strips_of(picture), 2) {
    expect patch.cells == flood(edit short, patch.worst.row, patch.worst.column)
  }

  expect short.is_empty()
}

data Spot { passes: Mark, is_open: Bool, deadline: u8 }

fn Spot.outlook(self) -> Outlook {
  deadline = Moment.from_seconds(@deadline)
  Outlook { condition: if @is_open { :open } else { :late }, roll_by: deadline, lost_by: deadline }
}

test "a patch has one condition, and the extremes of its cells' deadlines" (spots: [[Spot; 8]; 6]) {
  var strips = List<Strip>(), open = Set<(Int, Int)>(), late = Set<(Int, Int)>()
  for row, line in spots {
    for column, spot in line {
      extent = Extent { from: column, to: column, left: row, right: row }
      strip = Strip { first: Cell { row, column }, cells: 1, passes: spot.passes, extent }
      if spot.passes == 3 {
        strips.push(strip)
        continue
      }

      strips.push(Strip { ..strip, outlook: spot.outlook() })
      edit alike = if spot.is_open { open } else { late }
      alike.add((row, column))
    }
  }

  for patch in find(strips, 3) {
    worst = spots[patch.worst.row][patch.worst.column]
    edit alike = if worst.is_open { open } else { late }
    before = alike.keys()
    expect patch.cells == flood(edit alike, patch.worst.row, patch.worst.column)

    cells = before.filter(cell => not alike.has(cell))
    deadlines = cells.map(((row, column)) => spots[row][column].outlook().roll_by)
    expect patch.outlook?.condition == worst.outlook().condition
    expect patch.outlook?.roll_by == deadlines.min() and patch.outlook?.lost_by == deadlines.max()
  }

  expect open.is_empty() and late.is_empty()
}
