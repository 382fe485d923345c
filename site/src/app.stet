// The page. Each screen is a view with an address, in one of the files that's imported here.
import calls { CallError }
import icons { Icon }
import site
import ./account_screen
import ./cases_screen
import ./committee_screen
import ./debt_screen
import ./general_screen
import ./history_screen
import ./layout { Layout }
import ./ledger_screen
import ./new_offer_screen
import ./people_screen
import ./reset_screens
import ./sign_in { SignInForm }

// A debtor's offer is confidential, so a draft of one doesn't stay behind on a shared computer.
const config = site.Config { erase_unsent_at_sign_out: true }

// This takes a screen's place if there's no such address, or if a query that the screen awaits is
// refused.
view ErrorPage(error: CallError) at else in Layout {
  // If a session has just ended, the layout is already offering a sign-in.
  if error.kind is :signed_out and not Server.session_ended {
    <Welcome/>
  } else {
    <main class="flow narrow">
      <h1>{error.message}</h1>
      <a href="/">"Go to your cases"</a>
    </main>
  }
}

view Welcome() {
  <main class="welcome">
    <section>
      <p class="wordmark"><Icon name={icons.scale}/>"Authority to Settle"</p>
      <h1>"Know at once whether an offer has the committee's support."</h1>
      <ol>
        <li>"Creditors say in advance what they would accept for each debt, and by when."</li>
        <li>"The accountant enters a debtor's offer as dated installments."</li>
        <li>
          "If it satisfies a majority of the whole committee, it can be accepted on the spot."
        </li>
      </ol>
    </section>
    <SignInForm/>
  </main>
}
