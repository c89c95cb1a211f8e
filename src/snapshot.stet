// Every district's weekly counts, as an archive's bulletins give them.
import time { Year }
import ./archive { Archive }
import ./bulletin { Bulletin }
import ./ledger { Ledger }
import ./week

pub data Account { year: Year, district: Text, ledger: Ledger }

// Has an account for each district in each year whose bulletins list it, by year and then by name.
pub fn accounts(archive: Archive) -> List<Account> {
  claim every account in result {
    account.ledger.figures.sum(figure => figure.cases() else 0) + account.ledger.unassigned
      == ledger.last_printed_total(
        account.district,
        archive.bulletins.filter(bulletin => bulletin.week.year == account.year),
      )
  }

  claim every account in result {
    ledger.follows_rules(
      account.ledger.figures,
      account.district,
      archive.bulletins.filter(bulletin => bulletin.week.year == account.year),
    )
  }

  claim every account in result { ends_when_it_should(account, archive.bulletins) }

  claim every bulletin in archive.bulletins {
    every district, _ in bulletin.rows { has_account(result, bulletin.week.year, district) }
  }

  // A district that was in twice would have its cases counted twice.
  claim has_no_repeats(result)

  latest = archive.bulletins.last()?.week else return []
  by_year = archive.bulletins.group_by(bulletin => bulletin.week.year)
  var all = List<Account>()
  for year, bulletins in by_year {
    invariant every done, group in by_year {
      _rest.has(done) or every bulletin in group {
        every district, _ in bulletin.rows { has_account(all, done, district) }
      }
    }

    invariant has_no_repeats(all) and every account in all { not _rest.has(account.year) }

    proof year_is_in_week_order(archive.bulletins, year)
    prove identical(bulletins, archive.bulletins.filter(bulletin => bulletin.week.year == year))
    prove ledger.in_week_order(bulletins)
    last_week = if year < latest.year { week.weeks_in(year) } else { latest.number }
    all.append(accounts_for_year(year, bulletins, last_week))
  }

  all
}

proof fn year_is_in_week_order(bulletins: [Bulletin], year: Year) {
  require every later, second in bulletins {
    every first in bulletins[..later] { first.week.is_before(second.week) }
  }

  claim ledger.in_week_order(bulletins.filter(bulletin => bulletin.week.year == year))

  if bulletins.size > 0 { year_is_in_week_order(bulletins[..bulletins.size - 1], year) }
}

// A year that a later one follows has all of its weeks. The latest stops at its latest bulletin.
spec fn ends_when_it_should(account: Account, bulletins: [Bulletin]) -> Bool {
  if any bulletin in bulletins { bulletin.week.year > account.year } {
    account.ledger.figures.size == week.weeks_in(account.year)
  } else {
    account.ledger.figures.size == bulletins.last()?.week.number
  }
}

spec fn has_no_repeats(all: [Account]) -> Bool {
  every later, second in all {
    every first in all[..later] {
      first.year != second.year or first.district != second.district
    }
  }
}

spec fn has_account(all: [Account], year: Int, district: Str) -> Bool {
  any account in all { account.year == year and account.district == district }
}

fn accounts_for_year(year: Year, bulletins: [Bulletin], last_week: Size) -> List<Account> {
  proved require ledger.in_week_order(bulletins)
  proved require every bulletin in bulletins { bulletin.week.number <= last_week }
  claim every account in result {
    account.year == year
      and account.ledger.figures.size == last_week
      and account.ledger.total == ledger.last_printed_total(account.district, bulletins)
      and ledger.follows_rules(account.ledger.figures, account.district, bulletins)
  }

  claim every bulletin in bulletins {
    every district, _ in bulletin.rows { has_account(result, year, district) }
  }

  claim has_no_repeats(result)

  districts(bulletins)
    .map(district => Account { year, district, ledger: Ledger.of(district, bulletins, last_week) })
}

fn districts(bulletins: [Bulletin]) -> List<Text> {
  claim every bulletin in bulletins {
    every district, _ in bulletin.rows { result.has(district) }
  }

  claim every later, name in result { not result[..later].has(name) }

  var names = Set<Text>()
  for at, bulletin in bulletins {
    invariant every done in bulletins[..at] {
      every district, _ in done.rows { names.has(district) }
    }

    names.extend(bulletin.rows.keys())
  }

  names.keys().sorted()
}
