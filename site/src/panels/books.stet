// The tables under the picture.
import widgets/tabs
import ../ledger
import ../words
import ./diary_table { DiaryTable }
import ./favors_table { FavorsTable }
import ./neighbors_table { NeighborsTable }

table Book  | title: Str {
  favors    | "Who helped whom"
  neighbors | "Given and received"
  diary     | "Diary"
}

pub view Books() {
  var open = Book.favors

  <section class="panel card">
    <h2>{words.title(ledger.period)}</h2>
    <tabs.Tabs
      id="books"
      aria-label="Tables"
      items={Book.all}
      selected={@open}
      on.select={@open = value}
    >
      view label(book) { {book.title} }
    </tabs.Tabs>
    <tabs.Panel id="books" class="stack">
      match @open {
        :favors => <FavorsTable/>
        :neighbors => <NeighborsTable/>
        :diary => <DiaryTable/>
      }
    </tabs.Panel>
  </section>
}
