// Codebooks whose headings or codes could lose a refusal.
import server/scenarios { read_file, run_command }
import ./runs { Files, codebook_text, counts_from, read_lines, typed_alike, with_files }

const refusals: List<Str> = ["B2,1041,Ahero,well,999,9,,3,99", "+Amina,F,999,0,"]

test "the codebook's headings match in any case" with scenarios {
  files = typed_alike(refusals).with_slip("well,999", "well,refused")
  with_files(Files { ..files, book: codebook_text.replace("refused,skip", "Refused,SKIP") }, () => {
    expect counts_from("book a b --out one --validate") == (0, "1 0 0 0 0 0 0")
    expect read_lines("one/forms.csv")[1]
      == "B2,1041,complete,Ahero,well,#refused,#refused,,3,#refused"
  })
}

test "a codebook that may hide a code for refused stops the run" with scenarios {
  (right, wrong, message) = each(
    ("refused,skip", "refusal,skip", `line 1: the column "refused" is missing`),
    ("refused,skip", "refused,skips", `line 1: the column "skip" is missing`),
    ("0..240,999", "0..240,998;999", `line 5: "998;999" isn't one code`),
    ("0..240,999", `0..240,"998,999"`, `line 5: "998,999" isn't one code`),
  )
  with_files(Files { ..typed_alike(refusals), book: codebook_text.replace(right, wrong) }, () => {
    outcome = run_command("book a b --out one")
    expect outcome.exit_code == 2 and outcome.stderr.starts_with("twice: book, {message}")
    expect read_file("one/forms.csv") is none
  })
}
