# Notes

## Open questions
There are none.

## Rules that always hold
Who may do what:
- A visitor sees nothing but the way to sign in or join. Anyone with a confirmed email address may join.
- A reader sees the catalog, the staff picks, and everyone's name and shared ratings. They rate books and keep a reading list.
- A bookseller is also a reader. Only booksellers change the catalog, a series or a staff pick, preview or import a stock list, invite readers and disable them, or see email addresses.
- An admin is also a bookseller, and gives out roles.

Names:
- No account is given a name that looks like another's, even an invited or a disabled one's. Nor is a series, and no book is given a title and author that look like another's.
- Names look alike if they differ only in case, repeated spaces, control characters and others that draw nothing, variant forms such as "ﬁ" or full-width letters, or the style of a quote or a dash. A blank counts as a space, single and double quotes are the same, and a minus sign is a dash.
- No account, book or series is given a name, a title or an author with nothing visible in it.
- No name, title or review changes the order of the words around it, on any screen, whenever it was saved.

Ratings:
- I have at most one rating of a book, from one to five stars, and it's either shared or private.
- Nobody else, not even an admin, sees my reading list, or my private rating or its review, or can tell that it exists. It shapes my own recommendations, and never changes anyone else's matches or recommendations, or a book's average.
- Nobody rates a book in my name, or changes or removes my rating. A bookseller can take down the words of a shared review, and its stars stay.
- While an account is disabled, everyone else sees just what they would if it had rated nothing. Enabling it brings its ratings back as they were, with their dates.

Recommendations, which include the staff picks that are shown in their place, and "More by authors you loved":
- I'm never recommended a book that I've rated, even privately, one that's withdrawn, one that I've said isn't for me, or one that's on my screen already.
- I'm never recommended a book in a series until I've rated all those before it. I get the first one that I haven't rated instead, or nothing from that series while that one is withdrawn or isn't for me.
- I'm never compared with someone on fewer than three different books, and three are enough. Until I've rated three, I see staff picks.
- Each recommendation from other readers names the matches who loved it, and books that we both rated. Each one by author has as its reason a book that I really gave those stars.
- Recommending by author never changes my matches' recommendations or the staff picks.

The catalog:
- The catalog never grows past 100,000 books, counting withdrawn ones. A shop that already has more keeps them all.
- A book is never deleted, so no rating loses its book. It can be withdrawn, and brought back.
- Withdrawing a book ends its staff pick, and it can't then be picked or added to a series. It keeps its page, its place and number in a series, and its ratings, which still count toward matches. It can still be rated.
- A book has at most one place in one series, and no two books have the same place.
- No ISBN ever belongs to two books, even if one is withdrawn. Its ten-character and thirteen-digit forms are the same ISBN.

Importing a stock list:
- A preview saves nothing. An import saves exactly what its preview showed, or nothing, even after a crash.
- An import only adds. It never changes an existing book's title, author, genre, blurb, withdrawal or staff pick, a place that's already held, or anyone's ratings or reading list.
- A row that's skipped changes nothing, and a row that names a series never adds its book outside it.
- Whatever its ISBN, a row never means a book with both another title and another author, and so never gives one a place in a series.
- No import that's accepted stops Books from opening.
- Importing the same file again changes nothing, unless the catalog has changed in between.

## Other rules
README.md has the sizes, and the other limits that a bookseller will meet.

Accounts and names:
- Someone who is joining is only told that a name is taken once they've given the right code, which still works with another name.
- An admin who's added at a start gets the first free name of "Admin", "Admin 2" and so on.
- A disabled account keeps its name and its page, and a disabled bookseller's staff picks stay. Its reviews can't be taken down until it's enabled.
- A name, a title, an author or an ISBN with nothing visible in it counts as an empty one, in a form or a stock list. Spaces around a title, an author or a series' name aren't saved.
- A name that an earlier release saved stays until it's changed, even if it shows nothing or looks like another, and doesn't stop other edits. If two people share one, respelling it counts as taking the other's.
- Hebrew or Arabic reads right to left within its own name, title or line of a review, which takes its direction from its first letter. Characters that would turn text around, such as U+202E, are left out when it's shown. They stay in what's saved, and in its form.

Ratings and reviews:
- Rating a book takes it off my reading list, or clears its "Not for me". Changing a rating gives it a new date.
- What I type in a rating isn't kept on the device, so a reload before Save loses it.
- The board has the shared ratings that have words, newest first. An empty later page says "There are no older reviews.", unless the board has none at all.
- Wherever a review is shown, several blank lines in a row show as one, and then the line breaks after the tenth show as spaces. A line of only spaces is blank. The writer's form has the words as they were typed.

Matches and their books:
- To love a book is to give it four or five stars. A shared favorite is a book that we both love.
- Each book that two readers have rated scores 100 for the same stars, 75 for one apart, 25 for two apart, and otherwise 0. Their match is the average, rounded down, with two extra books of 50 counted in, so that a long record outweighs a short one.
- My closest matches are the best eight at 65% or more. A tie goes to whoever has more books in common with me.
- I see the best twenty recommendations, ordered by my matches' stars above or below three, each weighted by how close that match is. A match who loved several books of a series counts once.
- A match's love of a withdrawn sequel still leads to an earlier book, but their love of a book that I've rated leads to nothing.
- The sequel to a book that I disliked is still offered. A card for an earlier book doesn't quote a sequel's review, in case it gives something away.

Staff picks:
- A book has one staff pick at most, signed by the bookseller who last wrote its note.
- Staff picks are shown newest first. A book that several picks lead to is offered once, with its own note if it has one, and otherwise with the newest.

"More by authors you loved":
- It comes below the other books, with up to six. It's left out, heading and all, if it would be empty.
- It goes through the books that I loved, shared or private, withdrawn or not: five stars before four, then the newest rating, and then by title, as the catalog orders titles. Each author comes once, at their first such book, which is the card's reason. Authors are the same if their names look alike.
- An author's card has the first of their listed books, in the catalog's "Most loved" order, that may be recommended to me. A sequel is first replaced, even by a book that someone else wrote. The card then says which of the author's books it leads to.
- "Want to read" leaves a book there. A staff pick or a match's book that isn't being shown above may be offered there.

The Desk and ISBNs:
- The Desk shows 24 series at a time, with a search by name if there are more, and marks their withdrawn books. Starting a series turns to its page.
- A book has any number of ISBNs, which its page shows as thirteen digits, lowest first. One is typed as ten characters, or thirteen digits beginning 978 or 979, with the right check digit. Dashes of any style are ignored, as are spaces, anything else invisible, and the case of an X.
- The book's form refuses another book's ISBN, and names that book. An ISBN that's typed twice is kept once.
- A search that's a whole ISBN, and nothing else, finds its book. As in any search, the filters still apply, and a withdrawn book isn't found.
- If the catalog has no room, the refusal gives the limit, the catalog's size and the number of new books. An import is refused whole, both at its preview and when it's confirmed, unless it adds no book.

Stock lists:
- A stock list is UTF-8 CSV with commas. Its header needs title, author and genre, and its columns may be in any order and case. Empty rows and spaces around a cell are ignored, though an empty row counts in the rows' numbers.
- A file is refused whole if it's too large, isn't such CSV, has a row of over 100,000 cells, lacks a needed column or names a known one twice.
- A line break in a blurb counts as one character. In a title, an author or a series it becomes a space. "Children’s" may have a curly apostrophe.
- Rows with no number are taken first, and then the rest by number, with ties in the file's order. Each sees what earlier ones did.
- A row means the book with its ISBN, or else the one whose title and author look alike, or else a new one. A book that exists, even from an earlier row, only gains the ISBN and the place. A row names the series whose name looks alike, or else starts one.
- A row's ISBN is mistaken if its book has neither the row's title nor its author, or has just one of them while another book has both. The row is then skipped, and its reason names the ISBN's book.
- If an earlier release let in look-alikes, a row means a listed book before a withdrawn one, then the book or series that's spelled just as it has it, and then the first by id.
- A row's number is written in digits, and may have a plus sign, as in "+1". It has to be the place that its book has in that series, or the next at the end for a book that's in no series and isn't withdrawn.
- A row is also skipped if it has more or fewer cells than the header, a cell that the forms would refuse, a genre that the form doesn't show, only one of series and number, or a number that isn't allowed. One reason is given.
- A preview counts the new books, the new series and the existing books that gain something, and lists every skipped row. It flags each new book whose title looks like one in the catalog, withdrawn or not, or like another new book's in the file. A flag names up to five of those books' authors, the catalog's first and then the file's in order.
- Confirming shows a fresh preview instead, if the import would now add anything different, or would skip or flag different rows.
