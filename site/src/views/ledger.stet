// The page of the book that accounts for every drop.
import extra/data_table
import ../game
import ../rules/dye { Dye, milliliter }
import ../rules/ledger { account_for }

const headings: List<(Text, Text)> = [
  ("spotted", "Spotted"), ("strips", "On strips"), ("cuttings", "In cuttings"),
  ("bottles", "In bottles"), ("delivered", "Delivered"), ("waste", "Waste"),
]

pub view Ledger() {
  live accounts = Dye.all.map(dye => account_for(game.workshop, dye))
  live columns = [data_table.column("dye", "Dye")]
    + headings.map(((field, label)) => data_table.column(field, label, numeric: true))
  live table = data_table.table(@accounts, account => account.dye, @columns, is_paged: false)

  <p>
    "Dye is never made or lost. Each milliliter that you've spotted is in one of the other five columns."
  </p>
  <data_table.Table table={@table} label="Milliliters of each dye">
    view cell(account, field) {
      match field {
        "spotted" => <strong>{figure(account.spotted)}</strong>
        "strips" => "{figure(account.strips)}"
        "cuttings" => "{figure(account.cuttings)}"
        "bottles" => "{figure(account.bottles)}"
        "delivered" => "{figure(account.delivered)}"
        "waste" => "{figure(account.waste)}"
        else => "{account.dye}"
      }
    }
  </data_table.Table>
}

// Nothing is rounded, so that each row adds up as it's printed.
fn figure(amount: Int) -> Text {
  places = (amount % milliliter).zero_pad(3)
  "{amount / milliliter}.{places.strip_suffix("00") else places}"
}
