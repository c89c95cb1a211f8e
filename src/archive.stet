// The bulletins that had come out by some date. Every table is worked out from an Archive
// alone, so this is the one place where a later bulletin has to be kept out.
import time { Date }
import ./bulletin { Bulletin, Rows }
import ./old_module { OldModule, Totals }

// With no date, it takes every bulletin. `bulletins` has each week's latest issue, for the tables.
// The earlier ones are in `replaced`, and are kept only to check those that are still to be added.
pub type Archive {
  pub readonly as_of: Date?,
  pub readonly bulletins: List<Bulletin>,
  replaced: List<Bulletin>,
}
  claim if @as_of is some(date) {
    every held in @bulletins { held.published <= date and (held.reissued else date) <= date }
  }

  // They're about one disease, in the order of both their weeks and their dates, one to a week.
  claim every later, second in @bulletins {
    every first in @bulletins[..later] { can_precede(first, second) }
  }

  // An issue is set aside only for a later copy, and no two of those that are set aside clash.
  claim every earlier in @replaced {
    any held in @bulletins { can_replace(held, earlier) }
  }

  claim every later, second in @replaced {
    every first in @replaced[..later] { belong_together(first, second) }
  }

spec fn can_precede(first: Bulletin, second: Bulletin) -> Bool {
  first.disease == second.disease
    and (first.week.year, first.week.number) < (second.week.year, second.week.number)
    and first.published <= second.published
}

spec fn can_replace(later: Bulletin, earlier: Bulletin) -> Bool {
  later.disease == earlier.disease
    and (later.week.year, later.week.number) == (earlier.week.year, earlier.week.number)
    and later.published == earlier.published
    and later.reissued is some(day)
    and day > (earlier.reissued else earlier.published)
}

spec fn belong_together(a: Bulletin, b: Bulletin) -> Bool {
  can_precede(a, b) or can_precede(b, a) or can_replace(a, b) or can_replace(b, a)
}

pub fn Archive.new(as_of: Date?) -> Archive {
  claim result.as_of == as_of and result.bulletins.is_empty() and result.replaced.is_empty()

  Archive { as_of, bulletins: [], replaced: [] }
}

// A bulletin that's well formed, but contradicts the old reader or another bulletin.
pub data Conflict { problem: Text }

Conflict is Shown {
  fn text(self) -> Text { @problem }
}

spec fn is_among(wanted: Bulletin, bulletins: [Bulletin]) -> Bool {
  any held in bulletins { identical(held, wanted) }
}

spec fn Archive.holds(self, wanted: Bulletin) -> Bool {
  is_among(wanted, @bulletins) or is_among(wanted, @replaced)
}

// Archives of the same issues use the same ones, whatever order they were added in.
pub proof fn order_never_decides(a: Archive, b: Archive) {
  require every held in a.bulletins { b.holds(held) }
  require every held in b.bulletins { a.holds(held) }
  claim every held in a.bulletins { is_among(held, b.bulletins) }
}

pub spec fn is_read_from(held: Bulletin, contents: [u8]) -> Bool {
  bulletin.parse(contents) returns parsed and identical(parsed, held)
}

// Whether a file's bulletin is in the archive, or else is dated too late for it.
pub spec fn Archive.has_taken(self, contents: [u8]) -> Bool {
  (@as_of is some(date) and bulletin.issue_date(contents) is some(day) and day > date)
    or (any held in @bulletins { is_read_from(held, contents) })
    or any held in @replaced { is_read_from(held, contents) }
}

// Adds a bulletin, unless it came out too late.
pub fn Archive.add(edit self, contents: [u8]) {
  claim @as_of == old @as_of

  // A later bulletin has no effect at all, even if it's damaged.
  claim if @as_of is some(date) and bulletin.issue_date(contents) is some(day) and day > date {
    succeeds and identical(self, old self)
  }

  // No other is passed over.
  claim if succeeds and bulletin.issue_date(contents) is some(day) and day <= (@as_of else day) {
    @bulletins.size + @replaced.size == old @bulletins.size + old @replaced.size + 1
  }

  claim if succeeds { @has_taken(contents) }
  claim if fails { identical(self, old self) }

  // None is lost, and nothing else gets in.
  claim every held in old @bulletins { @holds(held) }
  claim every held in old @replaced { is_among(held, @replaced) }
  claim every held in @bulletins {
    is_among(held, old @bulletins) or is_read_from(held, contents)
  }

  claim every held in @replaced { (old self).holds(held) or is_read_from(held, contents) }

  // None gets in until the old reader has given the same totals for the same text.
  claim if not identical(self, old self) {
    any OldModule.read_tables(text) returned totals {
      text == contents.utf8_lossy()
        and bulletin.parse(contents) returns parsed
        and agree(parsed, totals)
    }
  }

  // A sound bulletin is refused only if it contradicts one that's here.
  claim if fails and bulletin.parse(contents) returns parsed {
    check_totals failed
      or (any held in @bulletins { not belong_together(parsed, held) })
      or any held in @replaced { not belong_together(parsed, held) }
  }

  if @as_of is some(date) and bulletin.issue_date(contents) is some(day) and day > date { return }

  parsed = bulletin.parse(contents)
  check_totals(parsed, contents)
  for held in @bulletins { check_belong_together(parsed, held) }
  for held in @replaced { check_belong_together(parsed, held) }
  @keep(parsed)
}

// Puts a bulletin in its week's place, unless a later issue is there.
fn Archive.keep(edit self, take new: Bulletin) {
  proved require if @as_of is some(date) { new.issued() <= date }
  proved require every held in @bulletins { belong_together(new, held) }
  proved require every held in @replaced { belong_together(new, held) }

  place = @bulletins.find_where(held => not held.week.is_before(new.week)) else @bulletins.size
  if place == @bulletins.size or new.week.is_before(@bulletins[place].week) {
    @bulletins.insert(place, new)
  } else if new.issued() > @bulletins[place].issued() {
    @replaced.push(replace(edit @bulletins[place], new))
  } else {
    @replaced.push(new)
  }
}

fn check_totals(parsed: Bulletin, contents: [u8]) {
  claim if succeeds {
    any OldModule.read_tables(text) returned totals {
      text == contents.utf8_lossy() and agree(parsed, totals)
    }
  }

  claim if fails {
    OldModule.read_tables failed
      or any OldModule.read_tables(_) returned totals { not agree(parsed, totals) }
  }

  old_totals = OldModule.read_tables(contents.utf8_lossy()) catch e {
    fail Conflict { problem: "the old reader refuses it: {e.reason}" }
  }

  if disputed_district(parsed.rows, old_totals.this_year) is some(district) {
    fail Conflict { problem: "the old reader disagrees about the total for {district}" }
  }

  if disputed_district(parsed.last_year_rows, old_totals.last_year) is some(district) {
    fail Conflict { problem: "the old reader disagrees about last year's total for {district}" }
  }
}

spec fn agree(parsed: Bulletin, old_totals: Totals) -> Bool {
  agree_on_table(parsed.rows, old_totals.this_year)
    and agree_on_table(parsed.last_year_rows, old_totals.last_year)
}

spec fn agree_on_table(rows: Rows, old_totals: Map<Text, Int?>) -> Bool {
  (every district, row in rows {
    old_totals.has(district) and old_totals[district] == row?.total
  }) and every district, _ in old_totals { rows.has(district) }
}

fn disputed_district(rows: Rows, old_totals: Map<Text, Int?>) -> Text? {
  claim (result is none) == agree_on_table(rows, old_totals)

  for district, row in rows {
    old_total = old_totals.get(district) else return district
    if old_total != row?.total { return district }
  }

  for district, _ in old_totals {
    if not rows.has(district) { return district }
  }

  none
}

fn check_belong_together(new: Bulletin, held: Bulletin) {
  claim succeeds == belong_together(new, held)

  if new.disease != held.disease {
    fail Conflict { problem: "it's about {new.disease}, but {held.week} is about {held.disease}" }
  }

  if new.week.year == held.week.year and new.week.number == held.week.number {
    if new.reissued == held.reissued {
      on_day = if new.reissued is some(day) { " reissued on {day}" } else { "" }
      fail Conflict { problem: "there are two bulletins for {new.week}{on_day}" }
    }

    if new.published != held.published {
      fail Conflict { problem: "two issues for {new.week} have different Published dates" }
    }
  }

  // One of the two must be misdated, which could let it into a snapshot too soon.
  if new.published != held.published
      and (new.published < held.published) != new.week.is_before(held.week) {
    fail Conflict { problem: "the dates of {new.week} and {held.week} are out of order" }
  }
}
