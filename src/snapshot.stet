// Every district's weekly counts, as an archive's bulletins give them.
import ./archive { Archive }
import ./bulletin { Bulletin }
import ./ledger { Ledger }

pub data Account { year: Int, district: Text, ledger: Ledger }

// Has an account for each district in each year whose bulletins list it, by year and then by name.
pub fn accounts(archive: Archive) -> List<Account> {
  claim every account in result {
    account.ledger.figures.sum(figure => figure.cases() else 0) + account.ledger.unassigned
      == ledger.last_printed_total(
        account.district,
        archive.bulletins.filter(bulletin => bulletin.week.year == account.year),
      )
  }

  claim every account in result {
    ledger.follows_rules(
      account.ledger.figures,
      account.district,
      archive.bulletins.filter(bulletin => bulletin.week.year == account.year),
    )
  }

  claim every bulletin in archive.bulletins {
    every district, _ in bulletin.rows { has_account(result, bulletin.week.year, district) }
  }

  // A district that was in twice would have its cases counted twice.
  claim has_no_repeats(result)

  by_year = archive.bulletins.group_by(bulletin => bulletin.week.year)
  var all = List<Account>()
  for year, bulletins in by_year {
    invariant every done, group in by_year {
      _rest.has(done) or every bulletin in group {
        every district, _ in bulletin.rows { has_account(all, done, district) }
      }
    }

    invariant has_no_repeats(all) and every account in all { not _rest.has(account.year) }

    all.append(accounts_for_year(year, bulletins))
  }

  all
}

spec fn has_no_repeats(all: [Account]) -> Bool {
  every later, second in all {
    every first in all[..later] {
      first.year != second.year or first.district != second.district
    }
  }
}

spec fn has_account(all: [Account], year: Int, district: Str) -> Bool {
  any account in all { account.year == year and account.district == district }
}

fn accounts_for_year(year: Int, bulletins: [Bulletin]) -> List<Account> {
  proved require ledger.in_week_order(bulletins)
  claim every account in result {
    account.year == year
      and account.ledger.total == ledger.last_printed_total(account.district, bulletins)
      and ledger.follows_rules(account.ledger.figures, account.district, bulletins)
  }

  claim every bulletin in bulletins {
    every district, _ in bulletin.rows { has_account(result, year, district) }
  }

  claim has_no_repeats(result)

  districts(bulletins)
    .map(district => Account { year, district, ledger: Ledger.of(district, bulletins) })
}

fn districts(bulletins: [Bulletin]) -> List<Text> {
  claim every bulletin in bulletins {
    every district, _ in bulletin.rows { result.has(district) }
  }

  claim every later, name in result { not result[..later].has(name) }

  var names = Set<Text>()
  for at, bulletin in bulletins {
    invariant every done in bulletins[..at] {
      every district, _ in done.rows { names.has(district) }
    }

    names.extend(bulletin.rows.keys())
  }

  names.keys().sorted()
}
