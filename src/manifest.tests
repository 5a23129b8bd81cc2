fn parse_bytes(contents: [u8]) -> List<Batch> {
  var lines = contents.split('\n')
  parse(() => lines.next().map(line => copy line))
}

fn parse_rows(rows: Str) -> List<Batch> { parse_bytes("batch,path,size,crc32\n{rows}") }

test "rows are gathered into their batches" {
  expect parse_rows("b,x/1,10,0000000a\na,2,0,FFFFFFFF\nb,x/3,7,00000001") == [
    Batch {
      name: "b",
      files: [
        File { path: "x/1", size: 10, checksum: 10 },
        File { path: "x/3", size: 7, checksum: 1 },
      ],
    },
    Batch { name: "a", files: [File { path: "2", size: 0, checksum: 0xffff_ffff }] },
  ]
}

test "a spreadsheet's export is read, whatever other columns it has" {
  expect parse_bytes(
    "\u{feff}crc32,note,size,path,batch\r\n00000001,hi,2,\"a, \"\"b\"\"\",c\r\n\r\n"
  ) == [Batch { name: "c", files: [File { path: `a, "b"`, size: 2, checksum: 1 }] }]
}

test "a path can't leave the delivery, or have a second spelling" {
  path = each("", "/etc/passwd", "../x", "a/../x", "./a", "a//b", "a/", "a\u{0}b")
  expect parse_rows("b,{path},1,00000000\n") fails Invalid.bad_cell(2, :path)
}

test "a bad cell is refused with its line" {
  expect parse_rows("b,x,1,00000000\n,y,1,00000000\n") fails Invalid.bad_cell(3, :batch)
  expect parse_rows(
    "b,x,{each("-1", "1.5", "99999999999999999999")},00000000\n"
  ) fails Invalid.bad_cell(2, :size)
  expect parse_rows("b,x,1,{each("0000000", "000000000", "0000000g")}") fails Invalid.bad_cell(
    2,
    :crc32,
  )
}

test "a manifest that's empty, cut short or repeats a file is refused" {
  expect parse_bytes("") fails Invalid.no_files
  expect parse_rows("") fails Invalid.no_files
  expect parse_bytes("batch,path,size\nb,x,1\n") fails Invalid.missing_column(:crc32)
  expect parse_rows("b,x,1") fails Invalid.bad_csv(2, :wrong_cell_count)
  expect parse_rows("b,\"x") fails Invalid.bad_csv(2, :unclosed_quote)
  expect parse_rows("a,x,1,00000000\nb,x,1,00000000\n") fails Invalid.listed_twice("x")
}

// There are few names, so that rows often share a batch or repeat a path.
type FewBatches = Int where 0 <= it <= 2
type FewPaths = Int where 0 <= it <= 9
data Row { batch: FewBatches, path: FewPaths, size: Size, checksum: u32 }
type Rows = List<Row> where 1 <= it.size <= 6

test "every row ends up in its batch, unless a path is listed twice" (rows: Rows) {
  var text = "", batches = List<Batch>(), paths = List<Text>(), repeated = List<Text>()
  for row in rows {
    (name, path) = ("b{row.batch}", "reel/{row.path}")
    text.add("{name},{path},{row.size},{Int(row.checksum).hex(8)}\n")
    if paths.has(path) { repeated.push(path) }
    paths.push(path)

    file = File { path, size: row.size, checksum: row.checksum }
    if batches.find_where(batch => batch.name == name) is some(at) {
      batches[at].files.push(file)
    } else {
      batches.push(Batch { name, files: [file] })
    }
  }

  parsed = parse_rows(text) catch Invalid.listed_twice(path) {
    expect repeated.has(path)
    return
  }

  expect repeated.is_empty() and parsed == batches
}

test "a refusal says what's wrong, on one line" {
  expect "{Invalid.no_files}" == "it lists no files"
  expect "{Invalid.missing_column(:crc32)}" == "the first line names no column crc32"
  expect "{Invalid.listed_twice("x\ny")}" == `"x\x0ay" is listed twice`
  expect "{Invalid.bad_csv(2, :wrong_cell_count)}"
    == "line 2: a row has a different number of cells than the header"
}

test "a blank line doesn't end the manifest" {
  blank = each("\n", "\r\n")
  expect parse_rows("b,x,1,00000000\n{blank}b,y,1,00000000\n")[0].files.size == 2
}

test "a name keeps its spaces" {
  expect parse_rows(" b , x ,1,00000000\n")
    == [Batch { name: " b ", files: [File { path: " x ", size: 1, checksum: 0 }] }]
}

test "a line break in any cell is refused, with the line on which its row begins" {
  var rows: List<List<Text>> = [
    ["batch", "path", "size", "crc32", "note"],
    ["b", "x", "1", "00000000", ""],
    ["b", "y", "1", "00000000", ""],
  ]
  (row, column, line_break) = (each(0..3), each(0..5), each("\n", "\r\n", "\r", "\n\n"))
  rows[row][column] = "\"{rows[row][column]}{line_break}\""

  // A blank line comes before each row.
  text = rows.map(cells => "\n{cells.join(",")}").join(each("\n", "\r\n"))
  expect parse_bytes(text) fails Invalid.line_break(2 * row + 2)
}

test "a lone CR or a quote that can hide no row is refused for what it is" {
  expect parse_bytes("batch,path,size,crc32\rb,x,1,00000000\r") fails Invalid.bad_csv(1, :bare_cr)
  expect parse_rows("b,5\",1,00000000\nb,6\",1,00000000\n") fails Invalid.bad_csv(2, :bare_quote)
}

test "a lone CR at the very end is accepted" {
  expect parse_rows("b,x,1,00000000\r") == parse_rows("b,x,1,00000000\n")
}

// A line as it may be typed: how its cell in one column is quoted, and how the line ends.
type Quoting = bare | quoted | ditto | unclosed | unopened

table Ending | text: Str {
  lf         | "\n"
  cr_lf      | "\r\n"
  blank_line | "\n\n"
  cr         | "\r"
}

data TypedLine { quoting: Quoting, ending: Ending }
type TypedLines = List<TypedLine> where 2 <= it.size <= 5

fn typed(cell: Str, quoting: Quoting) -> Text {
  match quoting {
    :bare => cell
    :quoted => "\"{cell}\""
    :ditto => "\""
    :unclosed => "\"{cell}"
    :unopened => "{cell}\""
  }
}

test "a manifest that's accepted has a file for each line after its first" (lines: TypedLines) {
  column = each(0..5)
  var text = ""
  for at, line in lines {
    var cells: List<Text> = ["b", "{at}.tif", "1", "00000000", "faded"]
    if at == 0 { cells = ["batch", "path", "size", "crc32", "note"] }
    cells[column] = typed(cells[column], line.quoting)
    text.add(cells.join(",") + line.ending.text)
  }

  batches = parse_bytes(text) catch _ {
    expect lines.any(line => line.quoting is not :bare | :quoted or line.ending == :cr)
    return
  }

  expect batches.flat_map(batch => batch.files.map(file => "{file.path}"))
    == List.filled_by(lines.size - 1, at => "{at + 1}.tif")
}
