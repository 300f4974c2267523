fn outline(text: Str) -> Text {
  var lines = List<Text>()
  each_line(text, Columns { required: ["a", "b"], optional: ["c"] }, (line, cells) => {
    lines.push("{line}:{cells.join("|")}")
  }) catch e {
    return "line {e.line}: {e.message}"
  }

  lines.join(" ")
}

test outline {
  "b,a,c\n1,2,3\n"                => "2:2|1|3"
  "\u{feff}a;b\r\n 1 ;\"2;\"\r\n" => "2:1|2;|"
  "a,b\n\n,\n1\n"                 => "4:1||"
  "a\tb\n1,2\t3\n"                => "2:1,2|3|"
  "a,b\n1;2;3\n4;5;6\n7;8;9\n"    => "2:1;2;3|| 3:4;5;6|| 4:7;8;9||"
  "a,b,\n1,2,,\n"                 => "2:1|2|"
  ""                              => "line 1: the file is empty"
  "a,c\n"                         => `line 1: the column "b" is missing`
  "a,b,a\n"                       => `line 1: two columns are named "a"`
  "a,b,d\n"                       => `line 1: the column "d" isn't expected`
  "a,b\n1,2,3\n"                  => `line 2: "3" is in a column with no name`
  "a,b\n1,\"2\n"                  => "line 2: a quote isn't closed"
}
