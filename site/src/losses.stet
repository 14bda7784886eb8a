// The survey's table of what each thief took, in the race on the table and in the one in pencil.
import fields
import extra/data_table
import ./rules/comparison { Loss, account_of, record_to_finish }
import ./rules/hills { Hill }
import ./schemes
import ./studio
import ./words { change_in_days, in_days }

data Row { thief: Text, now: Text, was: Text, change: Text }
Row is fields.Fields

fn row_for(thief: Str, loss: Loss) -> Row {
  Row {
    thief,
    now: in_days(loss.now),
    was: in_days(loss.was),
    change: change_in_days(loss.change()),
  }
}

fn rows_for(hill: Hill) -> List<Row> {
  account = account_of(
    record_to_finish(hill, studio.current_race),
    record_to_finish(hill, studio.pencil_race),
  )
  account.charges.map(it => row_for(it.thief.title, it.loss)) + [row_for("In all", account.total)]
}

live rows = if studio.has_pencil and studio.selected is some(hill) { rows_for(hill) } else { [] }

live columns = [
  data_table.column("thief", "Thief", sortable: false),
  data_table.column("now", "Now", sortable: false, numeric: true),
  data_table.column("was", "In pencil", sortable: false, numeric: true, cell_class: "pencil"),
  data_table.column("change", "Change", sortable: false, numeric: true),
]

// Each new table draws a random id, so this one outlasts its view, and is the same when it returns.
live table = data_table.table(@rows, row => row.thief, @columns)

pub view Losses() {
  live pencil = schemes.in_pencil.map(it => "scheme {it.letter.title}") else "the original"
  live title = "Days lost before its finish, against {@pencil}"

  <div class="losses">
    <p>{@title}</p>
    <data_table.Table table={@table} label={@title} cards={false}/>
  </div>
}
