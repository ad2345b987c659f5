// Who takes what home, which is shown once the replay has ended.
import fields
import extra/data_table
import ../dish { Picture }
import ../notebook
import ../swaps { Entrant, Handout }
import ../turn { Turn }
import ./tub { Tub }

data Row {
  cook: Text,
  dish: Text,
  picture: Picture,
  maker: Text,
  maker_id: Int,
  // This counts from 1, and is none for a cook who kept their own.
  choice: Int?,
  standing: Text,
}

Row is fields.Fields

fn row_of(handout: Handout, entrants: [Entrant]) -> Row {
  // Settled dishes count too, so that settling a circle doesn't change anyone's number.
  turn = Turn(handout.taker, entrants)
  Row {
    cook: handout.taker.name,
    dish: handout.dish.name,
    picture: handout.dish.picture,
    maker: handout.maker.name,
    maker_id: handout.maker.id,
    choice: turn.choice_number(handout.maker.id),
    standing: if handout.is_settled { "Settled" } else { "At the table" },
  }
}

pub view Results() {
  live rows = notebook.swap.handouts().map(handout => row_of(handout, notebook.entrants))
  live traded = @rows.count(row => row.choice is not none)
  live columns = [
    data_table.column("cook", "Cook"),
    data_table.column("dish", "Takes home", cell_class: "wrap card-top"),
    data_table.column("maker", "Made by"),
    data_table.column("choice", "Their choice"),
    data_table.column("standing", "Status"),
  ]
  live table = data_table.table(@rows, row => "{row.maker_id}", @columns, is_paged: false)

  <div class="results paper">
    <h2>"Who takes what"</h2>
    <dl class="stats">
      <div><dt>"Traded"</dt><dd>{@traded}</dd></div>
      <div><dt>"First choice"</dt><dd>{@rows.count(row => row.choice == 1)}</dd></div>
      <div><dt>"No trade"</dt><dd>{@rows.size - @traded}</dd></div>
    </dl>
    <data_table.Table table={@table} label="Who takes what">
      view cell(row, field) {
        match field {
          "dish" => <span class="dish">
            <Tub picture={row.picture} cook_id={row.maker_id} size={32}/><b>{row.dish}</b>
          </span>
          "choice" => if row.choice is some(number) { "No. {number}" } else { "Kept their own" }
          else => "{@table.cell_text(row, field)}"
        }
      }
    </data_table.Table>
  </div>
}
