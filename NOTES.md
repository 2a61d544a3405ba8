# Notes

## Open questions
- **Should a name that's only nearly another's be refused?** Names are compared as titles are, so "June Park." or one with a Cyrillic "а" is accepted beside June Park. README.md gives the limit. A bookseller can disable that account, but can't rename it.

## Rules that always hold
Who may do what:
- A visitor sees nothing but the way to sign in or join.
- Anyone with a confirmed email address may join.
- A reader sees the catalog, the staff picks, and everyone's name and shared ratings. They rate books and keep a reading list.
- A bookseller is also a reader. Only booksellers change the catalog, a series or a staff pick, invite readers and disable them, or see email addresses.
- An admin is also a bookseller, and gives out roles.
- No account can take a name that looks like another's, even an invited or a disabled one's. Names are compared as titles are.

Ratings:
- Nobody else ever sees my private rating or its review, or can tell that it exists. That includes booksellers and admins.
- My private rating shapes my own recommendations, and never changes anyone else's matches or recommendations, or a book's average.
- Nobody else sees my reading list.
- Nobody rates a book in my name, or changes or removes my rating. A bookseller can take down the words of a shared review, and its stars stay.
- While an account is disabled, everyone else sees just what they would if it had rated nothing. Enabling it brings its ratings back as they were, with their dates.
- I have at most one rating of a book, from one to five stars, and it's either shared or private.

Recommendations, which include the staff picks that are shown in their place:
- I'm never recommended a book that I've rated, even privately.
- I'm never recommended a book in a series until I've rated all those before it, withdrawn or not. I get the first one that I haven't rated instead.
- I'm never compared with someone on fewer than three different books, and three are enough.
- Each recommendation from other readers names the matches who loved it, and books that we both rated.
- Until I've rated three books, I see staff picks.
- I'm never recommended a book that's withdrawn, or that I've said isn't for me.

The catalog:
- A book is never deleted, so no rating loses its book. It can be withdrawn, and brought back.
- No book is given another's title and author, and no series another's name. That ignores case, repeated spaces, invisible characters, and the style of a quote or a dash.
- A book has at most one place in one series, and no two books have the same place.
- A withdrawn book isn't a staff pick, and can't be added to a series.

## Other rules
- Someone who is joining is only told that a name is taken once they've given the right code, which still works with another name.
- People who already shared a name keep it exactly as it is. Respelling it counts as taking the other's.
- An admin who's added at a start gets the first free name of "Admin", "Admin 2" and so on.
- To love a book is to give it four or five stars. A shared favorite is a book that we both love.
- Each book that two readers have rated scores 100 for the same stars, 75 for one apart, 25 for two apart, and otherwise 0. Their match is the average, rounded down, with two extra books of 50 counted in, so that a long record outweighs a short one.
- My closest matches are the best eight at 65% or more. A tie goes to whoever has more books in common with me.
- Recommendations are ordered by my matches' stars above or below three, each weighted by how close that match is. A match who loved several books of a series counts once.
- I see the best twenty recommendations. A review of a sequel isn't quoted in one, in case it gives something away.
- If my matches have nothing new for me, or I have none, I see staff picks again.
- The sequel to a book that I disliked is still offered.
- A match's love of a book that I've rated offers nothing, not even an earlier book of its series.
- Staff picks are shown newest first. A book that several picks lead to is offered once, with its own note if it has one, and otherwise with the newest.
- "Not for me" on a book in a series also holds back the later ones.
- The board has the shared ratings that have words, newest first. Changing a rating gives it a new date.
- An empty later page of the board says "There are no older reviews.", unless the board has no reviews at all.
- A review has up to 600 characters. Wherever it's shown, several blank lines in a row show as one, and then the line breaks after the tenth show as spaces. A line of only spaces is blank. The saved words don't change, and the writer's form has them as they were typed.
- What I type in a rating isn't kept on the device, so a reload before Save loses it.
- Rating a book takes it off my reading list, or clears its "Not for me".
- Withdrawing a book ends its staff pick. It keeps its place and its number in a series, and is marked in the Desk's list of series.
- If the first book of a series that I haven't rated is withdrawn, I'm offered nothing from that series, by a match or a staff pick, until I rate it or it's brought back. A match's love of a withdrawn sequel still leads to an earlier book.
- A withdrawn book keeps its page and its ratings, which still count toward matches, and can still be rated.
- A book that's entered under two spellings, as by "J.K. Rowling" and "J. K. Rowling", stays two books for now, each with its own ratings.
- A book has one staff pick at most, signed by the bookseller who last wrote its note.
- A disabled account keeps its name and its page, and a disabled bookseller's staff picks stay. Its reviews can't be taken down until it's enabled, since booksellers don't see them either.
