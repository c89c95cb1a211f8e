// Every district's weekly counts, as an archive's bulletins give them.
import ./archive { Archive }
import ./bulletin { Bulletin }
import ./ledger { Ledger }

pub data Account { year: Int, district: Text, ledger: Ledger }

// Has an account for each district in each year whose bulletins list it, by year and then by name.
pub fn accounts(archive: Archive) -> List<Account> {
  var all = List<Account>()
  for year, bulletins in archive.bulletins.group_by(bulletin => bulletin.week.year) {
    for district in districts(bulletins) {
      all.push(Account { year, district, ledger: Ledger.of(district, bulletins) })
    }
  }

  all
}

fn districts(bulletins: [Bulletin]) -> List<Text> {
  var names = Set<Text>()
  for bulletin in bulletins { names.extend(bulletin.rows.keys()) }
  names.keys().sorted()
}
