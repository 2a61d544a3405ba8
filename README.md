# Regulars Who Read Like You

This is a review board for an independent bookshop. Its regulars rate and review books, openly or privately. The app finds the readers whose stars are closest to yours, recommends what they loved, and explains each choice with books that you've both rated. It also offers more by the authors you loved. Booksellers keep the catalog, which they can import from the till's stock list. They record the order of each series, and mark the staff picks that newcomers see first.

NOTES.md has the rules in full.

## From an empty shop to a first recommendation
You need Stet, and Node 22.15 or later. Start the server in a fresh copy of this folder:

    ADMIN_EMAIL=june@example.com ADMIN_PASSWORD=a-long-password stet run --watch

1. Save this stock list as stock.csv:

       title,author,genre
       Emma,Jane Austen,Romance
       Kindred,Octavia E. Butler,Science fiction
       Dune,Frank Herbert,Science fiction
       Piranesi,Susanna Clarke,Fantasy

2. Open http://127.0.0.1:8081, and sign in with the address and password above. You're a bookseller called Admin.
3. Go to **Desk** and then **Import**. Choose stock.csv, and press **Confirm the import**.
4. Go to **Books**, at the top of the page, and use **Rate** to give Emma five stars, Kindred five, Dune two and Piranesi five.
5. Press **Sign out**, and then **Create an account**. Join as Ann, with ann@example.com and the password another-long-password. The mail with her code is printed in the server's terminal.
6. Go to **Books**, and give Emma five stars, Kindred four and Dune two.
7. Go to **For you**. Three books in common are enough for a match, so Ann now sees this:

       Piranesi
       by Susanna Clarke
       Admin, your 75% match, loved it ★★★★★
       You both loved Emma (5★ each)
       You both loved Kindred (you 4★, Admin 5★)
       You both rated Dune (2★ each)

The Desk is also where you add single books, order a series and invite the other booksellers. You mark a staff pick on the book's own page. Admins give roles, and can demote or disable each other. If readers should only join by invitation, change share/joining.stet.

## Limits that a bookseller will meet
Sizes:
- The catalog holds up to 100,000 books, counting withdrawn ones.
- A title has up to 150 characters, a blurb 1,000, a staff pick's note 300 and a review 600. An author's, a series' or a person's name has up to 100.
- A stock list has up to 25,000,000 bytes, and 20,000 rows after its header, not counting empty ones.
- The choice of a series' next book lists the first twenty, by title, that could join it. Type some words to find any other.
- A series of 20,000 books with long titles is too large to delete.
- A reader's first screen can time out if a match loved thousands of books in one series.

Imports, which can't be undone:
- A column with any other name than title, author, genre, ISBN, blurb, series or number is ignored, with no warning. Under "ISBN-13", "Series Name" and "Series Number", books are added with no ISBN and in no series.
- A row with no ISBN brings back a title that you've corrected. If you import "Persuasian" and change it to "Persuasion", the same file then adds "Persuasian" beside it, unflagged.
- A mistaken ISBN goes unnoticed if its book shares the row's author or title, and the row's own book isn't in the catalog yet. If Persuasion's row has Emma's ISBN, Persuasion isn't added, Emma gets any place that the row gives, and nothing is skipped or flagged.
- Each row is judged by itself. If a sequel's hardback is skipped for its number, and its paperback's row names no series, the book is added outside the series. It can be recommended before the earlier books, until you put it in its place.

Names:
- Names that differ only in such things as case, extra spaces or the style of a quote count as the same. An accent, other punctuation, a prime or a backtick for a quote, two hyphens for a dash, a missing space, or a similar letter such as a Cyrillic "а" makes a different name. So does a character that only some fonts leave empty, which counts as visible.
- So "June Park.", or even a name that's drawn exactly like hers, can join beside June Park. Only the Desk's email addresses show who is who.
- A book that's entered under two spellings stays two books, each with its own ratings. Someone who rated "Emma" can still be offered "Emma (Penguin Classics)".

Reviews and recommendations:
- Taking down a review doesn't stop its writer from saving the same words again. They go straight back on the board, and the notice that they were taken down goes.
- One match's love is enough to recommend a book, even if other matches disliked it. The card names only those who loved it, and that one book takes the place of all the staff picks.

## What's proved
These hold of the server's replies and changes, for any call that doesn't panic or run out of time or memory. They assume that Stet's store and sign-in work as documented. A book here is one entry in the catalog, and its series is the one that's recorded. Which names look alike is only tested.

Recommendations (src/promises.stet):
- **You're never offered a book that you've rated,** even privately, or one that follows a book you haven't rated in its series. Nor are you offered one that's withdrawn, that you've turned down, or that's on your first screen already.
- **A later book is replaced, and not just dropped.** If one of your closest matches loved a book that you haven't rated, you're recommended it in their name, or else the first of its series that you haven't rated. It's only missing if that book is withdrawn or turned down, or you already have twenty, which is the most.†
- **Each reason is true.** One of your closest matches has shared four or five stars for that book or a sequel, and the evidence is three different books that you both rated, with the stars that are shown.
- **You get staff picks until you've rated three books,** and whenever no match has anything for you. Each is a real pick with its note, or the book that replaces it, and none that you may be offered is missing.†
- **Each card in "More by authors you loved" names a book that you gave four or five stars.** Its author wrote the one that's offered, or a sequel that the card names. There are up to six, with one at most for each author, and none until you've rated three books. After that, an author is only left out if there are six already, or if their books lead to nothing new that you may be offered.†
- **Your first screen and the list of regulars are never refused,** once you're signed in.†

Matches (src/matching_rules.stet and src/regulars.stet):
- **Nobody is compared with you on fewer than three different books.** Each percentage is the one that NOTES.md defines, over all the books that you've rated and they've shared.
- **Your closest matches are the best eight at 65% or more, in order,** with their true counts and shared favorites. They're chosen from the shop's list of names, and it's only tested that every account is on that list.

Privacy (src/privacy.stet, src/ratings.stet and src/reading_list.stet):
- **Someone else's private ratings and reading list make no difference** to any reader's query, to a bookseller's lists of books and series, or to an import's preview. The route that sends the preview is only tested.
- **Making a rating private leaves what others can read just as removing it would.** Marking a book, or saving or removing a private rating that you hadn't shared, changes nothing that they can read.
- **A rating is saved or removed as you asked,** if its book is in the catalog and your screen is up to date, and no other book's rating or mark changes.† Your form is given the rating as it's saved, and "Want to read" and "Not for me" never change one.

The catalog (src/stock.stet, src/imports.stet and src/import_rows.stet):
- **Any book can be withdrawn or brought back,** and every book then keeps its place in its series.
- **Setting a book's ISBNs gives it just those, and leaves other books theirs.** It's refused just when one is another book's. Reading them from the form is only tested.
- **An import only adds,** and is only refused for room if it would take the catalog past its limit.
- **A row that's skipped for clashing with the catalog changes nothing,** and no row gives a place in a series to a book with both another title and another author. A row that adds a book saves it as it was read, at the row's number if it has one.†

Every change, by any route (src/state.stet, src/names.stet and src/disabled_accounts.stet):
- **Only you change your ratings and your reading list,** except that a bookseller may take down a shared review's words, and that shared ratings may be set aside. That takes them all out of what others can read, and bringing them back restores each exactly. It's only tested that disabling and enabling an account do those.
- **Only booksellers change the catalog, a series or a pick.** No change deletes a book, hands one book's ISBN to another, or grows the catalog past 100,000 books.
- **No account is given a name that looks like another's on the list of names,** and only such a name counts as taken.
- **The saved rows stay in agreement.** A rating is never both private and shared, and a shared one's book is in the catalog. A staff pick is never withdrawn, a series' books are in the catalog, a book's series exists, and no two books have the same place in one.

† These rest on the saved rows being in agreement. That's proved of a new shop and of every change that this build makes, and not of rows that another build saved.

## What's checked on every change
These aren't proved, but the server won't save a change that breaks one.
- No book or series is given a name that looks like another's, and no name, title or author is given with nothing visible in it.
- A withdrawn book isn't added to a series, and an ISBN's book is in the catalog.
- A rating is only set aside if its owner is disabled, and only shared or brought back if they're enabled. One that's brought back has its book in the catalog, and isn't private too.
- An import is only saved if a hash of what it added, skipped and flagged matches its preview's. That the hash covers all of that is only tested.

## What's only tested
- The order of each section of the first screen is compared with a plain model, in generated shops of up to sixty books. So are which books make the cut, that a match counts once for a series, and which pick or rating is a card's reason.
- What each row of a stock list does is compared with another model, and each generated file is imported twice. Examples cover reading the file, ISBNs' two forms, and the preview's counts.
- Examples also cover which three books are the evidence, the titles and authors on a card, a series' order, dates, averages, searching and the board.
- Scenes, which run the real page against the real server, cover all that the page shows. That includes hiding a sequel's review, and keeping Hebrew or Arabic from reordering the words around it, though the drawn order was mostly checked by hand. They also cover two people at once, an old screen, a lost reply, a crash, and starting on an earlier release's data.
- Scenes check that a visitor gets nothing, and who may invite, disable or give roles. Others are played with a secret and without it, to see that no route gives away a private rating, a disabled account's ratings or an email address.
- Scripts time the built server. It previews and saves the largest typical stock list within ten seconds each, and with 100,000 books it answers Books, a search, the Desk's lists and a first screen within two. With the longest names, an import is allowed a minute and the Desk's lists ten seconds. The page's own time was only measured by hand.

Private means private from other accounts. Whoever runs the server can read its files, and nothing hides how long a reply takes, which may hint that something was being saved.

## Working on it
    stet prove --thorough              # proves the claims
    stet test --thorough --scripts     # runs the tests, and the scripts in test/
    stet accept                        # records the saved types, after they change

The scripts need Python 3, and the one in slow/ is run by hand. AGENTS.md says what's where in the code.

The page uses Stet's look, data tables, sortable lists, dialogs, toasts, tabs, menus, tooltips, combobox, and the uploads' button and drop zone. It leaves three that might have fit. The uploads' queue is for files that are saved as they arrive, and a stock list is previewed, one at a time. The wall of covers takes only the data table's pagination, since it has no columns and the server does the searching. So do the Desk's series, which are cards with their own forms. The Desk's sections are links and not tabs, since each is a screen with its own address.

## Putting it online
Stet's pages are experimental, and `stet doc KNOWN.pages` lists their known bugs.

For a hosting service, run `stet release --verify --target x86_64-linux-gnu` and then `stet deploy docker`, which adds a Dockerfile and out/backup. Ship everything in out/, and give it these settings. `stet doc DEPLOY BACKUPS` has the rest.
- HOST=0.0.0.0 serves other machines, and PORT is 8080 by default. HOSTS lists the names that people call it by, separated by commas, such as notes.example.com or a router's nas.lan or nas.fritz.box. The server refuses any other, apart from an address or a local name such as localhost.
- STET_BEHIND_PROXY=https says that a proxy in front of it handles TLS. With no proxy, as on a local network, set it to `none`. Passwords and cookies then travel unencrypted.
- To import a full stock list, a proxy has to let a request of 26 MB through. The server takes about 200 MB for a typical one, and up to 750 MB for the worst that was tried. Other saves wait while it's saved, which is usually under a second.
- A full catalog is held in memory. That's about 350 MB with long blurbs, and over 1.4 GB for the worst that was tried. Opening the Desk on that may take up to 1 GB more.
- DATA is the folder that it saves in, which has to be on a disk that lasts. After the first start, set DATA_THERE=1, so that it won't start empty if that disk is missing. Back it up with `out/backup --from FOLDER --to NEW_FOLDER`, and never with cp. Do that before you replace a release that saved each notebook as one row, that went on showing a disabled account's ratings, or that had no ISBNs, since it may not be able to read the data afterward.
- ADMIN_EMAIL and ADMIN_PASSWORD add an admin. Use an address that's yours, since its mail can reset the password. If no admin can sign in, a new address adds another, called "Admin 2" and so on.
- SMTP is the mail relay's HOST:PORT, and SMTP_LOGIN is user:password@HOST if it needs a login. MAIL_FROM is the sender's address, and SITE_URL is where a mail's links lead.
