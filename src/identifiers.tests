import ./samples

// The suggestion for the middle of three forms, which each clerk has typed as "BUNDLE,NUMBER".
fn suggested(first: Str, second: Str) -> Text {
  book = samples.survey()
  a = samples.typed(["B1,K-09,Ahero", "{first},Ahero", "B1,K-11,Ahero"])
  b = samples.typed(["B1,K-09,Ahero", "{second},Ahero", "B1,K-11,Ahero"])
  (one, two) = (Pile.new(a), Pile.new(b))
  suggestion = if a[1].bundle == b[1].bundle {
    less_doubted(one.number_doubt(1, book.number), two.number_doubt(1, book.number))
  } else {
    less_doubted(one.bundle_doubt(1, book.bundle), two.bundle_doubt(1, book.bundle))
  }

  suggestion?.reason else "none"
}

test suggested {
  "B1,K-10", "B1,K-01"                   => "in the second entry, K-01 is out of sequence"
  "B1,J-10", "B1,K-10"                   => "in the first entry, J-10 is out of sequence"
  "B1,K-11", "B1,K-77"                   => "in the first entry, K-11 is also the number on line 4"
  "B1,K-77", "B1,"                       => "in the second entry, form can't be (blank)"
  "B1,K-77", "B1,K-99999999999999999999" => "none"
  "B7,K-10", "B1,K-10"                   => "in the first entry, the forms on either side aren't in bundle B7"
  "B7,K-10", "B8,K-10"                   => "none"
}
