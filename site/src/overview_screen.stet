// The first screen.
import ../../src/account
import ./layout { Layout }

view OverviewScreen() at "/" in Layout {
  live name = await Server.account.my_name()

  <h1>"Welcome, {@name}"</h1>
  <button on.click={Server.sign_out("/")}>"Sign out"</button>
}
