import ./rolling { max_sheet_squares }

test "a sheet shows each cut by its letter" {
  var outline = Set<Spot>()
  for row in 0..3 {
    for column in 0..6 {
      if row + column > 0 { outline.add(Spot { column, row }) }
    }
  }

  var sheet = Sheet(outline, 0)
  sheet.stamp(Cut(:star, :up, Spot { column: 1, row: 0 }))
  sheet.stamp(Cut(:square, :up, Spot { column: 3, row: 1 }))
  expect sheet_lines(sheet).join("\n") == """
         a b c d e f
      1   AA . . . .
      2 AAAAAABBBB .
      3 AA .AABBBB .
    """
}

test "a cutter shows its handle in each turn" {
  expect cutter_lines(:rabbit).join("\n") == """
        up          right       down        left
        ()  ##        ()####      ()        ()####
        ##  ##      ####        ######          ####
        ######        ######    ##  ##      ######
          ##                    ##  ##
    """
}

test "there are enough letters for a sheet full of any shape" {
  expect max_sheet_squares / each(Shape.all).picture.count("#") <= alphabet.size
}

expect spot_name(Spot { column: 3, row: 1 }) == "d2"
expect spot_name(Spot { column: -1, row: 1 }) is none
