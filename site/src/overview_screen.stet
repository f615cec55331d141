// The first screen.
import ../../src/homes
import ./home_forms { NewHomeForm }
import ./layout { Shell }

view OverviewScreen() at "/" in Shell {
  live has_home = await Server.homes.has_one()

  <h1>"Welcome to the club"</h1>
  if not @has_home { <NewHomeForm/> }
}
