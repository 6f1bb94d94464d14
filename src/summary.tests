import ./samples { header_with_mergers, mergers, outline_of }

test "mergers, openings and closures are all listed" {
  expect as_table(outline_of(mergers, header_with_mergers)) == """
    School         2024   2025  Change  Same mix  Note
    Grove         82.5%  85.0%    +2.5     85.0%
      from Ash    90.0%
      from Birch  80.0%
    Pine          90.0%  91.0%    +1.0     91.0%
      from Pine   95.0%
      from Fir    85.0%
    Yew           70.0%      -       -         -  closed
    Larch             -  99.0%       -         -  opened
    All schools   82.9%  88.7%    +5.9     88.7%

    """
}

test "a school with all new grades says why it has no second ending" {
  expect as_table(outline_of("A,2024,1,1,2\nA,2025,2,1,2")).contains("-  no grade in both years")
}

test "grades that aren't compared are named as the school's own rows first name them" {
  rows = """
    A,2024,year 9,1,2
    A,2025,year 9,1,2
    B,2025,YEAR09,0,0
    B,2025,Nursery,1,2
    B,2024,Year 9,1,2
    B,2024,1,1,2
    B,2025,1,1,2
    """
  expect as_table(outline_of(rows)).lines()[2].ends_with("  grades not compared: YEAR09, Nursery")
}
