import server/private_rows { Private }
import server/scenarios { kill, run_command, start, stored_rows }
import ./helpers/actions { add_books }
import ./helpers/clients { joined, signed_in }
import ./main { play_with }
import ./notebook { Mark, Notebook }
import ./ratings { Opinion }
import ./reading_list
import ./shelf
import ./shop { Rating }

// Gives everyone a notebook as the first release saved it. The review is their name.
fn save_old_notebooks() {
  var opened = database.open(state.store_options)
  operator = opened.operator()
  with saved_state.Store = edit opened {
    for (id, name) in database.state().shop.names.all().to_list() {
      var notebook = Notebook {}
      notebook.ratings["emma"] = Rating { stars: 2, review: name, at: Moment.epoch() }
      notebook.marks["ada"] = Mark.wanted
      notebook.marks["kim"] = Mark.passed
      database.change(rules.no_caller(), (db, tx) => {
        tx.act_for(operator, id)
        db.old_notebooks.put(id, Private(id, notebook))
      })
    }
  }
}

fn first_release(_name: Str) -> u8 {
  save_old_notebooks() catch _ { return 1 }
  0
}

test "old notebooks are moved whole, even if the start is cut short" with scenarios {
  set_time_limit(2m)
  play_with(first_release, () => {
    add_books(signed_in("admin"), ["Ada", "Emma", "Kim"])
    readers = ["ann", "bo"].map(name => (name, joined(name)))
    kill()
    expect run_command("", program: "first-release").exit_code == 0
    expect stored_rows("notebooks").size == 3
    simulate(only: [:crash, :power_loss], () => start([]))

    for (name, reader) in readers {
      expect reader.send(Server.ratings.mine("emma"))
        == Opinion { stars: 2, review: name, is_private: true }
      expect reader.send(Server.shelf.rated()).map(row => row.at) == [Moment.epoch()]
      list = reader.send(Server.reading_list.mine())
      expect list.wanted.map(book => book.id) == ["ada"]
        and list.passed.map(book => book.id) == ["kim"]
    }

    expect stored_rows("notebooks").is_empty()
  })
}
