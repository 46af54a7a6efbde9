// Runs README.md's examples.
import server/scenarios { run_command, write_file }
import ./command { expect_output, with_files }

const round = embed "../../example/round/"
const readme: [u8] = embed "../../README.md"

// Returns the indented block of README.md that begins with these words.
fn block_in_readme(start: Str) -> Text {
  rest = copy readme.utf8_lossy().cut_text("    {start}").1 else panic("README.md has that block")
  "{start}{rest.cut_text("\n\n").0.replace("\n    ", "\n")}\n"
}

test "the editor's round goes as README.md says" with scenarios {
  with_files(round, () => {
    expect run_command("--format doubles seller.csv venue.csv").stdout == block_in_readme("night,")
    write_file("fixes.csv", block_in_readme("kind,"))
    expect run_command("seller.csv venue.csv").stdout.contains("8 shows in 3 cities")
    expect run_command("--corrections fixes.csv seller.csv venue.csv").stdout
      .contains("4 shows in 2 cities")
  })
}

test "README.md's row with a night joins that night's double" with scenarios {
  feed = """
    title,venue,city,date
    Muse,Mohawk,Austin,2027-03-05
    Muse,Emo's,Austin,2027-03-05
    Muse,Mohawk,Austin,2027-03-06
    """
  expected = """
    show,night,time,city,venue,title,genre,price,feeds
    1,2027-03-05,,Austin,Emo's,Muse,unknown,,a
    2,2027-03-06,,Austin,Mohawk,Muse,unknown,,a
    """
  expect_output(
    "--format shows",
    [("a.csv", feed), ("fixes.csv", block_in_readme("kind,name,for,city,night"))],
    expected,
  )
}
