# Notes

## Open questions
There are none.

## Rules that always hold
Who may do what:
- A visitor sees nothing but the way to sign in or join.
- Anyone with a confirmed email address may join.
- A reader sees the catalog, the staff picks, and everyone's name and shared ratings. They rate books and keep a reading list.
- A bookseller is also a reader. Only booksellers change the catalog, a series or a staff pick, invite readers and disable them, or see email addresses.
- An admin is also a bookseller, and gives out roles.
- No account can take a name that looks like another's, even an invited or a disabled one's. Names are compared as titles are.
- No account, book or series is given a name, a title or an author with nothing visible in it.

Ratings:
- Nobody else ever sees my private rating or its review, or can tell that it exists. That includes booksellers and admins.
- My private rating shapes my own recommendations, and never changes anyone else's matches or recommendations, or a book's average.
- Nobody else sees my reading list.
- Nobody rates a book in my name, or changes or removes my rating. A bookseller can take down the words of a shared review, and its stars stay.
- While an account is disabled, everyone else sees just what they would if it had rated nothing. Enabling it brings its ratings back as they were, with their dates.
- I have at most one rating of a book, from one to five stars, and it's either shared or private.

Recommendations, which include the staff picks that are shown in their place, and "More by authors you loved":
- I'm never recommended a book that I've rated, even privately.
- I'm never recommended a book in a series until I've rated all those before it, withdrawn or not. I get the first one that I haven't rated instead.
- I'm never compared with someone on fewer than three different books, and three are enough.
- Each recommendation from other readers names the matches who loved it, and books that we both rated.
- Each recommendation by author has as its reason a book that I really gave those stars.
- No book is recommended twice on my screen.
- Recommending by author never changes my matches' recommendations or the staff picks.
- Until I've rated three books, I see staff picks.
- I'm never recommended a book that's withdrawn, or that I've said isn't for me.

The catalog:
- The catalog never grows past 100,000 books, counting withdrawn ones. A shop that already has more keeps them all.
- A book is never deleted, so no rating loses its book. It can be withdrawn, and brought back.
- No book is given another's title and author, and no series another's name. That ignores case, repeated spaces, control characters and others that draw nothing, and the style of a quote or a dash. A blank counts as a space, single and double quotes are the same, and a minus sign is a dash.
- A book has at most one place in one series, and no two books have the same place.
- A withdrawn book isn't a staff pick, and can't be added to a series.
- No ISBN ever belongs to two books, even if one is withdrawn. Its ten-character and thirteen-digit forms are the same ISBN.

Every screen:
- No name, title or review changes the order of the words around it, whenever it was saved.

Importing a stock list:
- Only a bookseller previews or imports one, and a preview saves nothing.
- An import only adds. It never changes an existing book's title, author, genre, blurb, withdrawal or staff pick, a place that's already held, or anyone's ratings or reading list.
- A row that's skipped changes nothing, and a row that names a series never adds its book outside it.
- A row never gives a place in a series to a book with both another title and another author.
- No import that's accepted stops Books from opening.
- An import saves exactly what its preview showed, or nothing, even after a crash.
- Importing the same file again changes nothing.

## Other rules
- Someone who is joining is only told that a name is taken once they've given the right code, which still works with another name.
- A name that's only nearly another's, such as "June Park.", is accepted. README.md gives the limit.
- People who already shared a name keep it exactly as it is. Respelling it counts as taking the other's.
- A name, a title or an author with nothing visible in it is refused as an empty one is, and in a stock list it counts as an empty cell. One that an earlier release saved stays until it's changed, and doesn't stop other edits.
- An admin who's added at a start gets the first free name of "Admin", "Admin 2" and so on.
- To love a book is to give it four or five stars. A shared favorite is a book that we both love.
- Each book that two readers have rated scores 100 for the same stars, 75 for one apart, 25 for two apart, and otherwise 0. Their match is the average, rounded down, with two extra books of 50 counted in, so that a long record outweighs a short one.
- My closest matches are the best eight at 65% or more. A tie goes to whoever has more books in common with me.
- Recommendations are ordered by my matches' stars above or below three, each weighted by how close that match is. A match who loved several books of a series counts once.
- I see the best twenty recommendations. A review of a sequel isn't quoted in one, in case it gives something away.
- If my matches have nothing new for me, or I have none, I see staff picks again.
- The sequel to a book that I disliked is still offered.
- A match's love of a book that I've rated offers nothing, not even an earlier book of its series.
- Staff picks are shown newest first. A book that several picks lead to is offered once, with its own note if it has one, and otherwise with the newest.
- Once I've rated three books, "More by authors you loved" comes below the other books, with up to six. It's left out, heading and all, if it would be empty.
- It goes through the books that I loved, shared or private, withdrawn or not: five stars before four, then the newest rating, and then by title, as the catalog orders titles. Each author comes once, at their first such book, which is the card's reason. Authors are the same if their names look alike.
- An author's card has the first of their books, in the catalog's "Most loved" order, that may be recommended to me and isn't on the screen already. A sequel is first replaced, as anywhere else, even by a book that someone else wrote. The card then says which of the author's books it leads to. A withdrawn book isn't in that order, so it leads to nothing. An author with nothing to offer doesn't use up one of the six.
- "Want to read" leaves a book in that section. A staff pick or a match's book that isn't being shown above may be offered there.
- "Not for me" on a book in a series also holds back the later ones.
- The board has the shared ratings that have words, newest first. Changing a rating gives it a new date.
- An empty later page of the board says "There are no older reviews.", unless the board has no reviews at all.
- A review has up to 600 characters. Wherever it's shown, several blank lines in a row show as one, and then the line breaks after the tenth show as spaces. A line of only spaces is blank. The saved words don't change, and the writer's form has them as they were typed.
- Hebrew or Arabic reads right to left within its own name, title or line of a review, which takes its direction from its first letter. Invisible characters that would turn text around, such as U+202E, are left out when it's shown. They stay in what's saved, and in its form.
- What I type in a rating isn't kept on the device, so a reload before Save loses it.
- Rating a book takes it off my reading list, or clears its "Not for me".
- Withdrawing a book ends its staff pick. It keeps its place and its number in a series, and is marked in the Desk's list of series.
- If the first book of a series that I haven't rated is withdrawn, I'm offered nothing from that series, by a match or a staff pick, until I rate it or it's brought back. A match's love of a withdrawn sequel still leads to an earlier book.
- A withdrawn book keeps its page and its ratings, which still count toward matches, and can still be rated.
- A book that's entered under two spellings, as by "J.K. Rowling" and "J. K. Rowling", stays two books for now, each with its own ratings.
- A book has one staff pick at most, signed by the bookseller who last wrote its note.
- A disabled account keeps its name and its page, and a disabled bookseller's staff picks stay. Its reviews can't be taken down until it's enabled, since booksellers don't see them either.
- A book has any number of ISBNs, which its page shows as thirteen digits, lowest first. One is typed as ten characters, or thirteen digits beginning 978 or 979, with the right check digit. Dashes, hyphens and minus signs of any style are ignored, as are spaces, anything else invisible, and the case of an X. One with nothing visible in it is no ISBN at all.
- The book's form refuses another book's ISBN, and names that book. An ISBN that's typed twice is kept once.
- A search that's a whole ISBN, and nothing else, finds its book. As in any search, the filters still apply, and a withdrawn book isn't found.
- A stock list is UTF-8 CSV with commas, of up to 25,000,000 bytes and 20,000 rows after its header. Empty rows don't count toward that, but do count in a row's number.
- Its header needs title, author and genre, and may have ISBN, blurb, series and number, in any order and case. Other columns, empty rows and spaces around a cell are ignored.
- A file is refused whole if it's too large, isn't such CSV, lacks a needed column or names one of those seven twice. A row of over 100,000 cells isn't such CSV, since no spreadsheet is that wide.
- Rows with no number are taken first, and then the rest by number, with ties in the file's order. Each sees what earlier ones did, and is judged by itself, so one edition's row may add a book though another's was skipped.
- A row means the book with its ISBN, or else the one whose title and author look alike, or else a new one. A book that exists, even from an earlier row, only gains the ISBN and the place. A row names the series whose name looks alike, or else starts one.
- If an earlier release let in look-alikes, a row means a listed book before a withdrawn one, then the book or series that's spelled just as it has it, and then the first by id.
- A row's number is written in digits, and may have a plus sign, as in "+1". It has to be the place that its book has in that series, or the next at the end for a book that's in no series and isn't withdrawn.
- A row is skipped if it has more or fewer cells than the header, a cell that the forms would refuse, a genre that the form doesn't show, an ISBN of one book with the title and author of only another, an ISBN whose book has neither its title nor its author, only one of series and number, or a number that isn't allowed. One reason is given, and one about another book's ISBN names that book, even if an earlier row added it. "Children’s" may have a curly apostrophe.
- A line break in an imported blurb counts as one character. In a title, an author or a series it becomes a space.
- A preview counts the new books, the new series and the existing books that gain something, and lists every skipped row. It flags each new book whose title looks like one in the catalog, withdrawn or not, or like another new book's in the file. A flag names up to five of those books' authors, the catalog's first and then the file's in order.
- An import that would take the catalog past its limit is refused whole, both at its preview and when it's confirmed. One that adds no book is allowed at any size. The refusal gives the limit, the catalog's size and the number of new books, and so does the form's.
- Confirming saves nothing, and shows a fresh preview, if the import would now add anything different, or would skip or flag different rows.
- The Desk shows 24 series at a time, with a search by name if there are more. Starting a series turns to its page.
