test "a blank line keeps only its ending" {
  expect emptied("\u{feff} \n\t\r\na\n \t") == "\u{feff}\n\r\na\n"
}

test "a line with anything but spaces and tabs is left as it is" {
  text = each(" , \n", " a \r\n", "\" \"\n", " \u{a0}\n", " \u{c}\n", " \r \n", " \r\r\n")
  expect emptied(text) == text
}

test "a line inside a quoted cell is part of that cell" {
  expect emptied("\"a\"\"\n \n\"\n \n") == "\"a\"\"\n \n\"\n\n"
}
