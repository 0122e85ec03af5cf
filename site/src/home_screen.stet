// The first screen, which depends on who is looking.
import ../../src/account
import ../../src/garden
import ./matches { Matches }
import ./overview { Overview }
import ./shell { Shell }

view HomeScreen() at "/" in Shell {
  live me = await Server.account.me()
  live plants = await Server.garden.plants()

  if @me.role is :illustrator {
    <Matches me={@me} plants={@plants}/>
  } else {
    <Overview me={@me} plants={@plants}/>
  }
}
