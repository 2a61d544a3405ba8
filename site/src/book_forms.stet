// The dialogs in which a bookseller describes a book.
import editing { Draft }
import widgets/combobox { MultiSelect, Option }
import widgets/dialog
import widgets/toasts
import ../../share/genres { Genre, genre_label }
import ../../src/stock { Details }
import ./layout { Field }

pub view NewBookDialog(on.close) {
  var draft = Draft<Details>.blank()

  <dialog.AlertDialog aria-label="Add a book" on.close={on.close()}>
    <form
      edits={edit @draft}
      key={1}
      on.submit={
        _ = await Server.stock.add(form)
        toasts.show("Added to the catalog.", kind: :success)
        on.close()
      }
    >
      <h2>"Add a book"</h2>
      <BookFields book={edit @draft}/>
      <footer>
        <button type="button" on.click={on.close()}>"Cancel"</button>
        <button class="primary">"Add"</button>
      </footer>
    </form>
  </dialog.AlertDialog>
}

pub view EditBookDialog(id: Text, details: Details, on.close) {
  var draft = Draft.of(details)

  <dialog.AlertDialog aria-label="Edit this book" on.close={on.close()}>
    <form
      edits={edit @draft}
      key={id}
      on.submit={
        await Server.stock.update(id, form)
        on.close()
      }
    >
      <h2>"Edit this book"</h2>
      <BookFields book={edit @draft}/>
      <footer>
        <button type="button" on.click={on.close()}>"Cancel"</button>
        <button class="primary">"Save"</button>
      </footer>
    </form>
  </dialog.AlertDialog>
}

view BookFields(edit book: Draft<Details>) {
  <Field label="Title" value={edit @book.title} required autofocus/>
  <Field label="Author" value={edit @book.author} required/>
  <label>
    "Genre"
    <select value={edit @book.genre}>
      for genre in Genre.all { <option value={genre.name}>{genre_label(genre)}</option> }
    </select>
  </label>
  <IsbnField isbns={edit @book.isbns}/>
  <div><label>"Blurb" <textarea rows="4" value={edit @book.blurb}></textarea></label></div>
}

view IsbnField(edit isbns: Draft<List<Text>>) {
  live chosen = @isbns.map(it => Option { value: it.text(), label: it.text() })

  <div>
    <label for="isbns">"ISBNs"</label>
    <MultiSelect
      id="isbns"
      placeholder="One for each edition"
      allows_custom={true}
      options={[]}
      chosen={@chosen}
      form-part={edit @isbns}
      on.change={@isbns.set(value.map(it => copy it.value))}
    />
  </div>
}
