import calls { Seen }
import server/scenarios { TestClient, count_writes_containing, stored_rows }
import ./helpers/actions { add_books, rate }
import ./helpers/clients { joined, signed_in }
import ./main { play }
import ./ratings
import ./reading_list

test "marking or rating one book doesn't save a private review of another again" with scenarios {
  play(() => {
    add_books(signed_in("admin"), ["Emma", "Kim"])
    ann = joined("ann")
    rate(ann, "emma", 2, "Don't tell.", is_private: true)
    writes = count_writes_containing("Don't tell.")
    expect writes > 0
    ann.send(Server.reading_list.set_mark("kim", :wanted))
    rate(ann, "kim", 4, is_private: each(false, true))
    expect count_writes_containing("Don't tell.") == writes
  })
}

type Deed = rate_openly | rate_privately | remove | want | pass | clear_mark
type BookNumber = Int where 0 <= it < 12

// Each book has a rating or a mark before the drawn deeds begin.
test "a change writes little, however much its reader has saved" (deeds: [(Deed, BookNumber); 8])
    with scenarios {
  set_time_limit(2m)
  play(() => {
    add_books(signed_in("admin"), List.filled_by(12, number => "{number}"))
    ann = joined("ann")
    history: [Deed] = [:rate_privately, :rate_openly, :rate_privately, :want]
    for number in 0..12 { act(ann, history[number % 4], "{number}") }

    for (deed, number) in deeds {
      before = stored_rows()
      act(ann, deed, "{number}")
      written = stored_rows().filter(row => not before.has(row))

      // There's room for the review, the stored reply that repeats it, and the store's own rows.
      expect written.sum(row => row.value.size) <= 3_000
    }
  })
}

fn act(reader: TestClient, deed: Deed, book_id: Str) {
  (review, mine) = ("x".repeat(600), reader.send(Server.ratings.mine(book_id)))
  match deed {
    :rate_openly => rate(reader, book_id, 4, review)
    :rate_privately => rate(reader, book_id, 4, review, is_private: true)
    :remove => reader.send(Server.ratings.remove(book_id, Seen.of(mine)))
    :want if mine is none => reader.send(Server.reading_list.set_mark(book_id, :wanted))
    :pass if mine is none => reader.send(Server.reading_list.set_mark(book_id, :passed))
    else => reader.send(Server.reading_list.set_mark(book_id, none))
  }
}
