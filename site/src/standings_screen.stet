// The standings, and the card of any reader who is in them.
import avatar { Avatar }
import icons { Icon }
import locale
import extra/data_table
import ../../src/cards
import ../../src/challenges
import ../../src/standings { Standing }
import ./card { CardView }
import ./challenge_layout { ChallengeLayout }
import ./layout { Empty }
import ./shelf { Shelf }

view StandingsScreen(id: Text) at "/challenges/{id}/standings" in ChallengeLayout {
  live overview = await Server.challenges.overview(id)
  live rows = await Server.standings.list(id)
  live leaders = @rows.filter(row => row.place == 1).map(row => row.name)

  if @rows.first() is some(best) {
    if not @leaders.is_empty() {
      <div class="leaders">
        <Icon name={icons.trophy}/>
        <h2>
          "{headline(@leaders, @overview.stage is :closed)} with {best.score} of {best.squares.size}"
        </h2>
      </div>
    }
    <StandingsTable id={id} rows={@rows}/>
  } else {
    <Empty title="Nobody has scored yet">
      "A reader joins the standings with their first approved book."
    </Empty>
  }
}

fn headline(leaders: [Text], is_final: Bool) -> Text {
  who: Text = if leaders.size > 3 { "{leaders.size} readers" } else { locale.list(leaders) }
  "{who} {verb(is_final, leaders.size > 1)}"
}

table verb(is_final: Bool, is_tie: Bool) -> Str {
  false | false => "leads"
  false | true  => "share the lead"
  true  | false => "won"
  true  | true  => "shared the win"
}

view StandingsTable(id: Text, rows: List<Standing>) {
  live columns = [
    data_table.column("place", "Place"),
    data_table.column("name", "Reader", cell_class: "wrap"),
    data_table.column("shelf", "Card", has_data: false),
    data_table.column("score", "Score"),
    data_table.column("spares", "Spares"),
  ]
  live table = data_table.table(rows, row => row.reader_id, @columns, default_sort: "place")
  live is_long = rows.size > 10

  if @is_long { <data_table.Search table={@table} label="Find a reader"/> }
  <data_table.Table table={@table} label="Readers by place" cards={false} class="standings">
    view cell(row, field) {
      match field {
        "name" => {
          <span class="reader">
            <Avatar name={row.name} aria-hidden="true"/>
            <span class="who">
              <a class="row-link" href="/challenges/{id}/standings/{row.reader_id}">{row.name}</a>
              if row.is_librarian { <span class="badge">"Librarian"</span> }
              if row.is_me { <span class="badge primary me">"You"</span> }
            </span>
          </span>
        }
        "shelf" => <Shelf squares={row.squares}/>
        else => <span class="figure" class.points={field == "score"}>
          {@table.cell_text(row, field)}
        </span>
      }
    }
  </data_table.Table>
  if @is_long { <data_table.Footer table={@table}/> }
}

view ReaderCard(
  id: Text,
  reader_id: Text,
) at "/challenges/{id}/standings/{reader_id}" in ChallengeLayout {
  live card = await Server.cards.get(id, reader_id)

  // The server doesn't refuse an id that's nobody's, but sends an empty card with no name.
  if @card.reader.is_empty() {
    <Empty title="There's no such reader">"Choose someone from the standings."</Empty>
  } else {
    <h2>"{@card.reader}'s card"</h2>
    <CardView id={id} card={@card}/>
  }
}
