#!/usr/bin/env python3
# Asks the built server for "More by authors you loved" in shops of 20,000 books. The first screen
# has two seconds.
import time
from built_server import server, stock_list


# She has read all ten books by each of her hundred latest authors, and one by each of ten others.
def authors_with_nothing_left_are_passed_over():
    with server("authors") as june:
        june.import_file("title,author,genre\nAda,A,Crime\nKim,K,Crime\nNana,N,Crime")
        june.import_file(stock_list(lambda n: f"Novel {n},Writer {n // 10},Fiction,,,,"))
        for book_id in ["ada", "kim", "nana"]:
            june.rate(book_id, 3)
        for n in range(1_000, 1_100, 10):
            june.rate(f"novel-{n}", 5)
            time.sleep(0.05)  # so that no two have the same date
        for n in range(1_000):
            june.rate(f"novel-{n}", 5)
        newest_six = range(1_090, 1_030, -10)
        assert june.by_authors() == [(f"Novel {n + 1}", f"Novel {n}") for n in newest_six]


# Every book leads to the first, so this would take minutes if the series were read for each.
def a_long_series_is_read_once():
    with server("saga") as june:
        june.import_file(stock_list(lambda n: f"Part {n},Writer {n % 3},Fiction,,,Saga,{n + 1}"))
        for n in [3, 4, 5]:
            june.rate(f"part-{n}", 5)
        assert [title for title, _ in june.by_authors()] == ["Part 0"]


authors_with_nothing_left_are_passed_over()
a_long_series_is_read_once()
