// Bulletins for other modules' tests.

// `rows` and `footnotes` have a line for each.
pub fn printed(week: Str, published: Str, rows: Str, footnotes: Str = "") -> Text {
  """
    WEEKLY DISEASE BULLETIN
    Disease: Measles
    Week: {week}
    Published: {published}
    District  Total  Notes
    {rows}
    Footnotes
    {footnotes}
    END
    """
}

// Marks what `printed` gave as a corrected copy.
pub fn reissued(day: Str, text: Str) -> Text {
  text.replace("\nDistrict  Total", "\nReissued: {day}\nDistrict  Total")
}
