fn parse_bytes(contents: [u8]) -> List<Batch> {
  var lines = contents.split('\n')
  parse(() => lines.next().map(line => copy line))
}

fn parse_rows(rows: Str) -> List<Batch> { parse_bytes("batch,path,size,crc32\n{rows}") }

test "rows are gathered into their batches" {
  expect parse_rows("b,x/1,10,0000000a\na,2,0,FFFFFFFF\nb,x/3,7,00000001") == [
    Batch {
      name: "b",
      files: [
        File { path: "x/1", size: 10, checksum: 10 },
        File { path: "x/3", size: 7, checksum: 1 },
      ],
    },
    Batch { name: "a", files: [File { path: "2", size: 0, checksum: 0xffff_ffff }] },
  ]
}

test "a spreadsheet's export is read, whatever other columns it has" {
  expect parse_bytes(
    "\u{feff}crc32,note,size,path,batch\r\n00000001,hi,2,\"a, \"\"b\"\"\",c\r\n\r\n"
  ) == [Batch { name: "c", files: [File { path: `a, "b"`, size: 2, checksum: 1 }] }]
}

test "a path can't leave the delivery, or have a second spelling" {
  path = each("", "/etc/passwd", "../x", "a/../x", "./a", "a//b", "a/", "a\u{0}b")
  expect parse_rows("b,{path},1,00000000\n") fails Invalid.bad_cell(2, :path)
}

test "a bad cell is refused with its line" {
  expect parse_rows("b,x,1,00000000\n,y,1,00000000\n") fails Invalid.bad_cell(3, :batch)
  expect parse_rows(
    "b,x,{each("-1", "1.5", "99999999999999999999")},00000000\n"
  ) fails Invalid.bad_cell(2, :size)
  expect parse_rows("b,x,1,{each("0000000", "000000000", "0000000g")}") fails Invalid.bad_cell(
    2,
    :crc32,
  )
}

test "a manifest that's empty, cut short or repeats a file is refused" {
  expect parse_bytes("") fails Invalid.no_files
  expect parse_rows("") fails Invalid.no_files
  expect parse_bytes("batch,path,size\nb,x,1\n") fails Invalid.missing_column(:crc32)
  expect parse_rows("b,x,1") fails Invalid.bad_csv(2, :wrong_cell_count)
  expect parse_rows("b,\"x") fails Invalid.bad_csv(2, :unclosed_quote)
  expect parse_rows("a,x,1,00000000\nb,x,1,00000000\n") fails Invalid.listed_twice("x")
}
