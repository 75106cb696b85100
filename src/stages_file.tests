fn problem(text: Str) -> Text {
  _ = parse(text) catch e { return "{e.line else 0}: {e.message}" }
  "accepted"
}

fn row_problem(row: Str) -> Text { problem("start,target,allowed\n135,70,2h\n{row}\n") }

test "stages are read in order" {
  expect parse("start,target,allowed\n135,70,2h\n57.2,-1.5,1h 30m\n") == [
    Stage { start: 135, target: 70, allowed: 2h },
    Stage { start: 57.2, target: -1.5, allowed: 90m },
  ]
}

test "a file from a spreadsheet is read" {
  expect parse("\u{feff}Name, Allowed ,START,Target\r\n\"fast, first\", 2 hours ,135,70\r\n,,,\r\n")
    == [Stage { start: 135, target: 70, allowed: 2h }]
}

test "a stage's other columns may begin with temperature" {
  expect problem("start,target,allowed,temperature,temperature 2\n135,70,2h,F,F\n") == "accepted"
}

test "a stage that makes no sense is refused" {
  expect row_problem("70,70,2h") == `3: "70" isn't below the starting temperature`
  expect row_problem("70,41,240") == `3: "240" isn't a length of time, such as 2h, 90m or 1h30m`
  expect row_problem("70,41,0m") == `3: "0m" allows no time`
  expect row_problem("70,41,-4h") == `3: "-4h" allows no time`
  expect row_problem("70,-999,4h") == `3: "-999" isn't a possible temperature`
  expect row_problem("1000001,41,4h") == `3: "1000001" isn't a possible temperature`
}

test "a temperature is never rounded or guessed" {
  cell = each("", "70F", "NaN", "70.0000001")
  expect row_problem("{cell},41,4h")
    == "3: \"{cell}\" isn't a temperature, such as 70 or 21.5, with up to 6 decimal places"
}

test "a file without stages is refused" {
  expect problem("start,target,allowed\n") == "0: there are no stages"
  expect problem("") == "0: the first row has no heading called start"
  expect problem(",,\n \n") == "0: the first row has no heading called start"
  expect problem("start,target\n135,70\n") == "0: the first row has no heading called allowed"
}

test "a cell with a line break is refused" {
  expect row_problem("70,41,\"4h\n\"") == "3: a cell has a line break or a stray quote"
  expect problem("start,target,\"allowed\n\"\n") == "1: a cell has a line break or a stray quote"
}

test "broken CSV is refused" {
  expect row_problem("70,41,5,4h") == "3: a row has a different number of cells than the header"
  expect problem("start,target,allowed,Start\n") == "1: two columns have the same name"
}
