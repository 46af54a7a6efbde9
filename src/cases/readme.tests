// Runs README.md's examples.
import server/scenarios { run_command, write_file }
import ./command { expect_output, with_files }

const feeds = embed "../../example/feeds/"
const round = embed "../../example/round/"
const fixes: [u8] = embed "../../example/fixes.csv"
const readme: [u8] = embed "../../README.md"

// Returns the indented block of README.md that begins with these words.
fn block_in_readme(start: Str) -> Text {
  rest = copy readme.utf8_lossy().cut_text("    {start}").1 else panic("README.md has that block")
  lines = "    {start}{rest}".lines().map(line => copy line)
  end = lines.find_where(line => not line.is_empty() and not line.starts_with("    "))
    else lines.size
  "{lines[..end].map(line => copy line.trim_prefix("    ")).join("\n").trim()}\n"
}

test "the example's digest begins as README.md says" with scenarios {
  with_files(feeds, () => {
    shown = block_in_readme("CONCERT MARKET DIGEST")
    expect run_command("bands.csv promoter.csv venues.csv").stdout.starts_with(shown)
    expect shown.contains("Typical price")
  })
}

test "the editor's round goes as README.md says" with scenarios {
  with_files(round, () => {
    expect run_command("--format doubles seller.csv venue.csv").stdout == block_in_readme("night,")
    expect fixes.utf8_lossy() == block_in_readme("kind,")
    write_file("fixes.csv", fixes)
    expect run_command("seller.csv venue.csv").stdout.contains("8 shows in 3 cities")
    expect run_command("--corrections fixes.csv seller.csv venue.csv").stdout
      .contains("4 shows in 2 cities")
  })
}

test "README.md's row with a night joins that night's double" with scenarios {
  feed = """
    title,venue,city,date
    Muse,Mohawk,Austin,2027-03-05
    Muse,Emo's,Austin,2027-03-05
    Muse,Mohawk,Austin,2027-03-06
    """
  expected = """
    show,night,time,city,venue,title,genre,price,feeds
    1,2027-03-05,,Austin,Emo's,Muse,unknown,,a
    2,2027-03-06,,Austin,Mohawk,Muse,unknown,,a
    """
  expect_output(
    "--format shows",
    [("a.csv", feed), ("fixes.csv", block_in_readme("kind,name,for,city,night"))],
    expected,
  )
}
