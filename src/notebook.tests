import server/scenarios { count_writes_containing }
import ./account { joined, signed_in }
import ./main { play }
import ./ratings { rate }
import ./reading_list
import ./stock { add_books }

test "marking or rating one book doesn't save a private review of another again" with scenarios {
  play(() => {
    add_books(signed_in("admin"), ["Emma", "Kim"])
    ann = joined("ann")
    rate(ann, "emma", 2, "Don't tell.", is_private: true)
    writes = count_writes_containing("Don't tell.")
    expect writes > 0
    ann.send(Server.reading_list.set_mark("kim", :wanted))
    rate(ann, "kim", 4, is_private: each(false, true))
    expect count_writes_containing("Don't tell.") == writes
  })
}
