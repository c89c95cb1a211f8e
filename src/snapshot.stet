// Every district's weekly counts, as an archive's bulletins give them.
import time { Year }
import ./archive { Archive }
import ./bulletin { Bulletin }
import ./ledger { Ledger }
import ./week

pub data Account { year: Year, district: Text, ledger: Ledger }

// Has an account for each district in each year that lists it, by year and then by name. A row in
// a table of revised totals lists its district in the year revised.
pub fn accounts(archive: Archive) -> List<Account> {
  claim every account in result { is_drawn_from(account, archive.bulletins) }
  claim every account in result { ends_when_it_should(account, archive.bulletins) }

  claim every bulletin in archive.bulletins {
    every district, _ in bulletin.rows { has_account(result, bulletin.week.year, district) }
  }

  claim every bulletin in archive.bulletins {
    every district, _ in bulletin.last_year_rows {
      has_account(result, bulletin.week.year - 1, district)
    }
  }

  // A district that was in twice would have its cases counted twice.
  claim has_no_repeats(result)

  latest = archive.bulletins.last()?.week else return []
  by_year = archive.bulletins.group_by(bulletin => Int(bulletin.week.year))
  var all = List<Account>()

  // Even the year before the first bulletin's may have been revised, unless that's the year 0.
  for year in max(archive.bulletins[0].week.year - 1, 0)..latest.year + 1 {
    invariant has_no_repeats(all) and every account in all { account.year < year }
    invariant every bulletin in archive.bulletins {
      bulletin.week.year >= year
        or every district, _ in bulletin.rows { has_account(all, bulletin.week.year, district) }
    }

    invariant every bulletin in archive.bulletins {
      bulletin.week.year - 1 >= year or every district, _ in bulletin.last_year_rows {
        has_account(all, bulletin.week.year - 1, district)
      }
    }

    bulletins = by_year.get(year) else []
    next_year = by_year.get(year + 1) else []
    proof year_is_in_week_order(archive.bulletins, year)
    prove identical(bulletins, in_year(archive.bulletins, year))
    prove identical(next_year, in_year(archive.bulletins, year + 1))
    prove ledger.in_week_order(bulletins)
    last_week = if year < latest.year { week.weeks_in(year) } else { latest.number }
    all.append(accounts_for_year(year, bulletins, next_year, last_week))
  }

  all
}

spec fn in_year(bulletins: [Bulletin], year: Int) -> [Bulletin] {
  bulletins.filter(bulletin => bulletin.week.year == year)
}

// Whether the district is listed for the year, its cases add up to its latest total, and each week
// follows the rules. A revision of last year doesn't list it this year, nor the other way round.
spec fn is_drawn_from(account: Account, all: [Bulletin]) -> Bool {
  bulletins = in_year(all, account.year)
  next_year = in_year(all, account.year + 1)
  cases = account.ledger.figures.sum(figure => figure.cases() else 0) + account.ledger.unassigned
  is_listed(account.district, bulletins, next_year)
    and account.ledger.year == account.year
    and cases == ledger.total_with_next_year(account.district, bulletins, next_year)
    and ledger.follows_rules(account.ledger.figures, account.district, bulletins, next_year)
}

proof fn year_is_in_week_order(bulletins: [Bulletin], year: Year) {
  require every later, second in bulletins {
    every first in bulletins[..later] { first.week.is_before(second.week) }
  }

  claim ledger.in_week_order(in_year(bulletins, year))

  if bulletins.size > 0 { year_is_in_week_order(bulletins[..bulletins.size - 1], year) }
}

// A year that a later one follows has all of its weeks. The latest stops at its latest bulletin.
spec fn ends_when_it_should(account: Account, bulletins: [Bulletin]) -> Bool {
  if any bulletin in bulletins { bulletin.week.year > account.year } {
    account.ledger.figures.size == week.weeks_in(account.year)
  } else {
    account.ledger.figures.size == bulletins.last()?.week.number
  }
}

spec fn is_listed(district: Str, bulletins: [Bulletin], next_year: [Bulletin]) -> Bool {
  (any bulletin in bulletins { bulletin.rows.has(district) })
    or any bulletin in next_year { bulletin.last_year_rows.has(district) }
}

spec fn has_no_repeats(all: [Account]) -> Bool {
  every later, second in all {
    every first in all[..later] {
      first.year != second.year or first.district != second.district
    }
  }
}

spec fn has_account(all: [Account], year: Int, district: Str) -> Bool {
  any account in all { account.year == year and account.district == district }
}

fn accounts_for_year(
  year: Year,
  bulletins: [Bulletin],
  next_year: [Bulletin],
  last_week: Size,
) -> List<Account> {
  proved require ledger.are_for(year, bulletins, next_year, last_week)
  claim every account in result {
    account.year == year
      and account.ledger.year == year
      and account.ledger.figures.size == last_week
      and account.ledger.total
        == ledger.total_with_next_year(account.district, bulletins, next_year)
      and ledger.follows_rules(account.ledger.figures, account.district, bulletins, next_year)
  }

  claim every bulletin in bulletins {
    every district, _ in bulletin.rows { has_account(result, year, district) }
  }

  claim every bulletin in next_year {
    every district, _ in bulletin.last_year_rows { has_account(result, year, district) }
  }

  claim every account in result { is_listed(account.district, bulletins, next_year) }
  claim has_no_repeats(result)

  districts(bulletins, next_year).map(district => {
    Account { year, district, ledger: Ledger.of(district, year, bulletins, next_year, last_week) }
  })
}

fn districts(bulletins: [Bulletin], next_year: [Bulletin]) -> List<Text> {
  claim every bulletin in bulletins {
    every district, _ in bulletin.rows { result.has(district) }
  }

  claim every bulletin in next_year {
    every district, _ in bulletin.last_year_rows { result.has(district) }
  }

  claim every name in result { is_listed(name, bulletins, next_year) }
  claim every later, name in result { not result[..later].has(name) }

  var names = Set<Text>()
  for at, bulletin in bulletins {
    invariant every name in names { is_listed(name, bulletins, next_year) }
    invariant every done in bulletins[..at] {
      every district, _ in done.rows { names.has(district) }
    }

    names.extend(bulletin.rows.keys())
  }

  for at, bulletin in next_year {
    invariant every name in names { is_listed(name, bulletins, next_year) }
    invariant every done in bulletins {
      every district, _ in done.rows { names.has(district) }
    }

    invariant every done in next_year[..at] {
      every district, _ in done.last_year_rows { names.has(district) }
    }

    names.extend(bulletin.last_year_rows.keys())
  }

  names.keys().sorted()
}
