test "a file that lib/csv can read as it is isn't copied" {
  expect for_csv_reader(each("a,b\n 1 ,2\n", "\u{feff}\r\n\na,\"b\"\r\n\r\n1,2\r\n")) is none
}

test "only blank lines and the header change, and every line keeps its number" {
  expect for_csv_reader("\u{feff},,\r\n a ,\" \"\r\n 1 ,2\n\t\n3,4\n")
    == "\u{feff}\r\na,\r\n 1 ,2\n\n3,4\n"
}
