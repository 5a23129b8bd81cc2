// The commands that read only the manifest.
import server/scenarios { CommandResult, run_command, write_file }
import ./helpers { deliver, pages, terms, with_tool }

test "plan prints each batch's sample size" with scenarios {
  with_tool(() => {
    deliver(pages("a", 2, 10) + pages("b", 1, 1))
    expect run_command("plan m.csv --damage 10% --risk 5%") == CommandResult {
      stdout: "a: sample 16 of 20 files\nb: sample 1 of 1 file\nIn all: sample 17 of 21 files\n",
    }
  })
}

test "plan reads a spreadsheet's export, and keeps its batches in the order first named"
    with scenarios {
  with_tool(() => {
    var rows = "\u{feff}crc32,note,size,path,batch\r\n"
    for page in 1..=20 {
      rows.add("0000ABCD,,1,h/{page}.tif,herald\r\n0000ABCD,,1,c/{page}.tif,courier\r\n")
    }

    write_file("m.csv", rows + "0000ABCD,,1,c/21.tif,courier\r\n\r\n")
    expect run_command("plan m.csv --damage 5% --risk 5%") == CommandResult {
      stdout: """
        herald: sample 19 of 20 files
        courier: sample 16 of 21 files
        In all: sample 35 of 41 files

        """,
    }
  })
}

test "select lists each sample, and a stricter one begins with the same files" with scenarios {
  with_tool(() => {
    deliver(pages("a", 1, 6))
    expect run_command("select m.csv --damage 50% --risk 20% --seed 1")
      == CommandResult { stdout: "batch,path\na,a/reel1/2.tif\na,a/reel1/5.tif\n" }
    expect run_command("select m.csv --damage 50% --risk 5% --seed 1")
      == CommandResult { stdout: "batch,path\na,a/reel1/2.tif\na,a/reel1/5.tif\na,a/reel1/6.tif\n" }
  })
}

test "select gives a name exactly, for another program to read" with scenarios {
  with_tool(() => {
    name = "\"a, \"\"b\"\"\tc\""
    write_file("m.csv", "batch,path,size,crc32\n{name},{name},1,00000000\n")
    expect run_command("select m.csv {terms}")
      == CommandResult { stdout: "batch,path\n{name},{name}\n" }
  })
}

test "select keeps a name that a spreadsheet would run" with scenarios {
  with_tool(() => {
    write_file(
      "m.csv",
      "batch,path,size,crc32\ncourier,=1+1,2,ddeaa107\ncourier,2.tif,2,f6c7f2c4\n",
    )
    expect run_command("select m.csv --damage 0% --risk 0% --seed 2027")
      == CommandResult { stdout: "batch,path\ncourier,=1+1\ncourier,2.tif\n" }
  })
}
