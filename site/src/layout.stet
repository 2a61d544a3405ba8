// The frames that go around the screens.
import avatar { Avatar }
import icons { Icon }
import router
import widgets/dialog
import widgets/toasts
import widgets/tooltips
import ../../src/account
import ./rating_dialog { RatingDialog }
import ./sign_in { SignInAgain }

// Goes around every screen.
pub view Layout(children: view()) {
  <title>"Regulars Who Read Like You"</title>
  if Server.session_ended { <SignInAgain/> }

  // An invisible screen keeps its typing and its scroll position.
  <div class.signed-out={Server.session_ended}>children()</div>
  <dialog.ConfirmDialog/>
  <toasts.ToastList/>
  <tooltips.Tooltips/>

  // The last title wins, and the screen's may be private.
  if Server.session_ended { <title>"Sign in again"</title> }
}

// Goes around the screens for someone who can't sign in yet.
pub view Doorway(children: view()) in Layout { <main class="flow narrow">children()</main> }

// Goes around the screens that need an account.
pub view Shell(children: view()) in Layout {
  live name = await Server.account.my_name()
  live is_bookseller = await Server.account.is_staff()

  task live { await Server.follow_changes() }

  <div class="shell">
    <header>
      <a class="brand" href="/"><Icon name={icons.library_big}/>"Read Like You"</a>
      <nav>
        <Section href="/" icon={icons.sparkles} label="For you"/>
        <Section href="/books" icon={icons.book_open} label="Books"/>
        <Section href="/board" icon={icons.message_square_quote} label="Board"/>
        <Section href="/regulars" icon={icons.users} label="Regulars"/>
        <Section href="/shelf" icon={icons.bookmark} label="Shelf"/>
        if @is_bookseller { <Section href="/desk" icon={icons.store} label="Desk"/> }
      </nav>
      <div class="row">
        <a href="/account" class="account-link" aria-label="Your account"><Avatar name={@name}/></a>
        <button class="ghost small" on.click={Server.sign_out("/")}>"Sign out"</button>
      </div>
    </header>
    <main class="flow">children()</main>
  </div>
  <RatingDialog/>
}

view Section(href: Href, icon: icons.Drawing, label: Str) {
  live is_current = "{href}" == "/{router.segments().first() else ""}"

  <a href={href} aria-current={if @is_current { "page" }}>
    <Icon name={icon}/>{label}
  </a>
}

// An input and its label. If what's typed is refused, Stet puts the reason after the label, inside
// the div.
pub view Field(label: Str, ...input) {<div><label>{label} <input .../></label></div>}
