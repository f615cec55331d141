// The first screen.
import ../../src/account
import ./layout { Shell }

view OverviewScreen() at "/" in Shell {
  live name = await Server.account.my_name()

  <h1>"Welcome, {@name}"</h1>
}
