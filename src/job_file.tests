import ./helpers { header, signs_in, surroundings, tallies }

fn problems(text: Str) -> List<Text> {
  _ = read(text) catch e {
    return e.problems.map(problem => "{problem.line}: {problem.message}")
  }

  []
}

test "rows are sorted into trucks and visits, however their names are spelled" {
  trucks = read(
    header + """
      J3,2026-03-01,ab12cde,,,,"12,000",none,N/A,-
      J2,2026-02-01,T2,volvo,fh,,500,,,TURBO;Boost-hose;turbo
      ,,,,,,,,,
      J1,2026-01-01,AB12 CDE,Volvo,FH,D13,1000,"loses power, smoke",P0299,boost hose; turbo
      """
  ).trucks
  expect trucks.map(truck => truck.vehicle.name()) == ["volvo fh D13", "volvo fh"]

  [repair, reading] = trucks[0].visits else panic("it has two visits")
  expect repair.job_numbers == ["J1"]
  expect repair.signs.map(sign => sign.label) == ["loses power", "smoke", "P0299"]
  expect repair.parts == ["Boost-hose", "TURBO"] and repair.parts == trucks[1].visits[0].parts
  expect reading.arrived == 12_000 and reading.signs.is_empty() and reading.parts.is_empty()
}

test "a spreadsheet's export is read, with its columns in any order" {
  text = "\u{feff}Truck;Date;Make;Model;Odometer;Notes;Repairs;Codes; Symptoms\r\n"
    + "T1;2026-01-01;DAF;XF;5;call Ann;\"hose;clamp\";;leak\r\n"
  expect read(text).trucks[0].visits[0].parts == ["clamp", "hose"]
}

test "the header decides the separator, whatever is in the cells" {
  row = ",2026-01-01,T1,DAF,XF,,5,\"\t\n\",\"\t\n\",\"\t\n\"\n"
  expect problems(header + row).is_empty()
  expect problems((header + row).replace(",", "\t")).is_empty()
}

test "a history may have no jobs" { expect read(header).trucks.is_empty() }

test "each bad row is reported" {
  expect problems(
    header + """
      ,31/01/2026,T1,DAF,XF,,5,,,
      ,2026-01-01,T1,DAF,XF,,,smoke,,
      ,2026-01-01,,DAF,XF,,5,,,
      ,2026-01-01,T2,,XF,,5,,,
      ,2026-01-01,T3,DAF,XF,,5,,,
      ,2026-01-02,T3,DAF,CF,,6,,,
      ,2026-02-01,T4,DAF,XF,,900,,,
      ,2026-01-01,T4,DAF,XF,,1000,,,
      """
  )
    == [
      `2: the date "31/01/2026" isn't like 2026-03-31`,
      `3: the odometer "" isn't a whole number`,
      "4: the truck has no name",
      "5: no row gives the make and model of T2",
      "7: the model of T3 is CF here, but XF on line 6",
      "8: the odometer of T4 runs backward: 900 here, after 1,000 on line 9",
    ]
}

test "one bad row refuses the file, wherever it is" {
  var rows: List<Text> = [
    ",2026-01-01,T1,DAF,XF,,100,smoke,,hose",
    ",2026-03-01,T1,,,,50000,,,",
    ",2026-01-01,T2,DAF,XF,,100,,,",
  ]
  expect problems(header + rows.join("\n")).is_empty()

  bad = each(
    ",2026-02-30,T1,,,,200,smoke,,",
    ",2026-02-01,T1,,,,2OO,smoke,,",
    ",2026-02-01,?,,,,200,smoke,,",
    ",2026-02-01,T1,,,,20,smoke,,",
    ",2026-02-01,T1,MAN,,,200,smoke,,",
    ",2026-02-01,T1,,,,200,smoke",
    ",2026-02-01,T1,,,,200,rattle,smoke,P0299,hose",
    ",2026-02-01,T1,,,,200,\"smoke,,",
  )
  rows.insert(each(0..=3), bad)
  expect problems(header + rows.join("\n")).size == 1
}

test "a column that's there twice refuses the file, since half of the complaints could be missed" {
  text = header.replace("\n", ",Symptoms\n") + ",2026-01-01,T1,DAF,XF,,100,,,hose,smoke"
  expect problems(text).size == 1
}

test "an odometer that could be misread is refused" {
  expect read_odometer(each("-1", "412,3", "412.300", "4e5", "12 km", "99999999999999999999"))
    is none
}

test "a file that isn't a job history is refused" {
  expect problems("date,truck,make,model,symptoms,codes\n")
    == ["1: the header lacks these columns: odometer, repairs"]
  expect problems(each("", header + "a,b\n", header + "\"open")).size == 1
}

test "any cells are read or refused" (cells: List<Text>) {
  var writer = csv.Writer.for_programs(',')
  for row in cells.chunks(4) {
    if row is [truck, symptoms, codes, repairs] {
      writer.write_row(["", "2026-01-01", truck, "DAF", "XF", "", "5", symptoms, codes, repairs])
    }
  }

  expect problems(header + writer.take_text()).all(problem => problem.ends_with("has no name"))
}

test "words that only qualify a complaint aren't one, in either column" {
  qualifiers = ["", "no", "Not", "won't", "doesn't", "low", "LOST", "lacking", "still", "again"]
  for first in qualifiers {
    for second in qualifiers {
      scrap = "{first} {second}"
      expect signs_in("smoke, {scrap}", scrap) == signs_in("smoke", "")
      expect signs_in("{scrap} power", "").size == 1
    }
  }
}

test "\"no\" or \"low\" by itself isn't a return" {
  (typed, other) = each(("won't start", "service,No"), ("loses power", "\"tyre pressure, low\","))
  expect tallies(typed, ["J1,1,100000,{typed},,filter", "J2,2,101000,{other},oil"])
    == ["filter 1/0/0"]
}

fn is_one_repair(first: Str, second: Str) -> Bool {
  rows = ",2026-01-01,T1,DAF,XF,,5,,,\"{first}\"\n,2026-01-01,T2,DAF,XF,,5,,,\"{second}\""
  trucks = read(header + rows).trucks
  trucks[0].visits[0].parts == trucks[1].visits[0].parts
}

test "two names are one repair exactly when both are one part, or both list two" {
  (first, last) = each(("turbo", "hose"), ("injector 1", "2"), ("A/C pump", "belt"))
  in_a_name = ["", " ", "-", " - ", "_", ". "]
  in_a_list = [",", ", ", "+", " + ", " & ", "/", " / "]
  for gap in in_a_name[..] + in_a_list {
    for other in in_a_name[..] + in_a_list {
      expect is_one_repair("{first}{gap}{last}", "{first}{other}{last}")
        == (in_a_list.has(gap) == in_a_list.has(other))
    }
  }
}

expect is_one_repair(each("A/C pump", "a/c pump,"), "AC pump")

test "a part isn't credited with a cure by two parts that spell its name" {
  pair = each("turbo, hose", "turbo + hose", "turbo/hose")
  expect tallies("smoke", ["J1,1,100000,smoke,,turbo hose", "J2,2,101000,smoke,,\"{pair}\""])
    == ["{pair} 1/0/0", "turbo hose 0/1/0"]
}

test "a cell that says nothing is empty, whatever its case and punctuation" {
  empty = read(header + ",2026-01-01,T1,DAF,XF,,5,,,hose")
  for word in ["", "none", "NIL", "na", "N/A", "n.a", "NULL", "Null", "null"] {
    for (before, after) in surroundings {
      blank = "{before}{word}{after}"
      row = "{blank},2026-01-01,T1,DAF,XF,{blank},5,{blank},{blank},hose;{blank}"
      expect read(header + row) == empty
    }
  }
}

test "doing nothing isn't a repair, however it's written" {
  expect tallies("smoke", ["J1,1,100,smoke,,{each("None.", "n.a.", "none; -")}"]).is_empty()
}

test "NULL isn't a repair" {
  expect tallies("losing power", [
    "J1,1,100000,loses power,0,turbo",
    "J2,2,101000,loses power,0,{each("Null", "NULL")}",
  ]) == ["turbo 0/1/0"]
}
