// How many books hold a prompt in place, and which they are.
import calls
import extra/data_table { Query }
import extra/data_table/pagination { Pagination }
import widgets/dialog
import ../../src/holders { Count, Holders, Position }
import ../../src/saved/challenge { Prompt }

// A prompt whose count hasn't come says nothing, since it may well be ticked.
pub view HolderCount(prompt: Prompt, counts: List<Count>, on.choose) {
  count = counts.first_where(it => it.prompt_id == prompt.id)?.books else return
  books = count.with_noun("book", "books")

  if count == 0 {
    <small class="holder-count muted">"Not ticked yet"</small>
  } else {
    <button
      class="holder-count small"
      aria-label="{books} ticked for {prompt.text}"
      on.click={on.choose()}
    >
      {books}
    </button>
  }
}

pub view HolderList(id: Text, prompt: Prompt, on.close) {
  var page = 1
  live asked = Server.holders.list(id, prompt.id, @page)
  live shown = calls.keep_previous(@asked)

  <dialog.Dialog class="holders" aria-label="Books that hold this prompt" on.close={on.close()}>
    <div class="stack">
      <header><h2>{prompt.text}</h2><button on.click={on.close()}>"Close"</button></header>
      if @asked.failure is some(error) {
        <p class="alert danger">{error.message}</p>
      } else if @shown.value is some(found) {
        if found.left_out > 0 {
          <p class="alert">{left_out_note(found.left_out)}</p>
        } else if found.total == 0 {
          <p class="muted">"No book holds this prompt now."</p>
        }
        if found.total > 0 {
          <HolderTable found={found} page={edit @page} is_loading={@asked is none}/>
        }
      }
    </div>
  </dialog.Dialog>
}

fn left_out_note(count: Int) -> Text {
  if count == 1 {
    "1 book isn't listed. It or its change was sent back, so only its reader can see it."
  } else {
    "{count} books aren't listed. They or their changes were sent back, so only their readers can see them."
  }
}

view HolderTable(found: Holders, edit page: Int, is_loading: Bool) {
  live columns = [
    data_table.column("reader", "Reader", sortable: false, cell_class: "wrap"),
    data_table.column("title", "Title", sortable: false, cell_class: "wrap"),
    data_table.column("author", "Author", sortable: false, cell_class: "wrap"),
    data_table.column("position", "Status", sortable: false),
  ]
  live table = data_table.table(
    found.lines,
    line => line.book_id,
    @columns,
    Query { page: @page, page_size: found.page_size },
    server_total: found.total,
    is_loading: is_loading,
    on.query: @page = value.page,
  )

  <data_table.Table table={@table} label="Books in the order that they were logged">
    view cell(line, field) {
      match field {
        "title" => <cite>{line.title}</cite>
        "position" => <Status position={line.position}/>
        else => "{@table.cell_text(line, field)}"
      }
    }
  </data_table.Table>

  // The table's own footer would offer other page sizes.
  if @table.page_count > 1 {
    <Pagination
      page={@table.page_number}
      page_count={@table.page_count}
      on.change={@table.show(@table.shown_query.with_page(value))}
    />
  }
}

view Status(position: Position) {
  match position {
    :approved => <span class="status success">"Approved"</span>
    :waiting => <span class="status warning">"Waiting"</span>
    :change_waiting => <span class="status warning">"Change waiting"</span>
    :sent_back => <span class="status danger">"Sent back"</span>
    :change_sent_back => <span class="status danger">"Change sent back"</span>
  }
}
