// Follows the example in README.md, step by step.
import test_tabs { BrowserTab, css, open_tab }
import server/scenarios { becomes_true, checkpoint }
import ../share/joining { anyone_may_join }
import ./helpers/actions { choose_file }
import ./helpers/clients { mailed_code, sign_in_by_form }
import ./main { play }

const stock_csv = """
  title,author,genre
  Emma,Jane Austen,Romance
  Kindred,Octavia E. Butler,Science fiction
  Dune,Frank Herbert,Science fiction
  Piranesi,Susanna Clarke,Fantasy
  """

test "an empty shop gets to its first recommendation as README.md says" with scenarios, test_tabs {
  if not anyone_may_join { return }
  play(() => {
    tab = open_tab("/")
    sign_in_by_form(tab, "admin", "a-password")
    tab.click("Desk")
    tab.click("Import")
    choose_file(tab, stock_csv)
    tab.click("Confirm the import")
    expect becomes_true(5s, () => tab.is_visible("The import is saved."))
    rate_books(tab, [("Emma", 5), ("Kindred", 5), ("Dune", 2), ("Piranesi", 5)])

    tab.click("Sign out")
    tab.click("Create an account")
    tab.type("Email", "ann@example.com")
    tab.type("Name", "Ann")
    tab.type("Password", "another-long-password")
    since = checkpoint()
    tab.click("Join")
    tab.type("Code", mailed_code("ann", since))
    tab.click("Join")
    rate_books(tab, [("Emma", 5), ("Kindred", 4), ("Dune", 2)])

    tab.click("For you")
    expect tab.texts(css(".offer :is(hgroup > *, .verdict, .evidence li)")) == [
      "Piranesi",
      "by Susanna Clarke",
      "Admin, your 75% match, loved it ★★★★★",
      "You both loved Emma (5★ each)",
      "You both loved Kindred (you 4★, Admin 5★)",
      "You both rated Dune (2★ each)",
    ]
  })
}

fn rate_books(tab: BrowserTab, ratings: List<(Text, Int)>) {
  tab.click(css("a[href='/books']"))
  for (title, stars) in ratings {
    tab.click("Rate {title}")
    tab.click(css("input[value='{stars}']"))
    tab.click("Save")
  }
}
