#!/usr/bin/env python3
# Fills the catalog to its limit through the built server. Each screen then has two seconds.
from built_server import ROW_COUNT, counts, isbn, server, stock_list

MAX_BOOKS = 100_000


def title(part, n):
    return f"The Remarkable Novel of a Year {part}-{n}"


# One author wrote them all, so that a reader who loves one has them all to choose from.
def novels(part):
    rest = "Jo Lee,Fiction,{}," + "b" * 1_000 + ",,"
    return stock_list(lambda n: f"{title(part, n)},{rest.format(isbn(part * ROW_COUNT + n))}")


def open_each_screen(june):
    for order, first in [("title", (0, 0)), ("best_loved", (4, 7)), ("most_rated", (3, 7))]:
        found = june.call("catalog/browse", search={"order": order})
        assert (found["total"], found["books"][0]["jacket"]["title"]) == (MAX_BOOKS, title(*first))
    assert june.call("catalog/browse", search={"words": "novel lee"})["total"] == MAX_BOOKS
    assert june.call("catalog/browse", search={"words": isbn(MAX_BOOKS - 1)})["total"] == 1
    assert len(june.call("stock/list")) == MAX_BOOKS
    assert june.call("series/list") == []
    assert len(june.call("series/loose_books", words="")) == 20
    assert june.by_authors() == [(title(0, 0), title(4, 7))]


def book_id(part, n):
    return title(part, n).lower().replace(" ", "-")


with server("full") as june:
    for part in range(5):
        assert counts(june.import_file(novels(part))) == (ROW_COUNT, 0, 0, 0, 0)
    for part, n, stars in [(3, 7, 3), (3, 8, 3), (4, 7, 5)]:
        june.rate(book_id(part, n), stars)
    open_each_screen(june)

with server("full") as june:
    open_each_screen(june)

    # A withdrawn book still counts.
    one_more = f"title,author,genre\n{title(0, 0)},Jo Lee,Crime\nEmma,Jane Austen,Romance"
    emma = {"title": "Emma", "author": "Jane Austen"}
    for is_withdrawn in [False, True]:
        june.call("stock/set_withdrawn", id=book_id(0, 1), is_withdrawn=is_withdrawn)
        for refusal in [
            june.preview(one_more, status=400),
            june.send_file("imports/confirm", one_more, 10, status=400, fingerprint=""),
            june.call("stock/add", status=400, details=emma),
        ]:
            assert "100,000 books" in refusal["message"], refusal

    assert counts(june.preview(novels(4))) == (0, 0, 0, 0, 0)
    another_isbn = f"title,author,genre,isbn\n{title(0, 0)},Jo Lee,Crime,{isbn(MAX_BOOKS)}"
    assert counts(june.import_file(another_isbn)) == (0, 0, 1, 0, 0)
    assert june.call("imports/catalog_size") == MAX_BOOKS
