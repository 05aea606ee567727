// The first screen, which depends on who has signed in.
import ../../src/account
import ../../src/checks
import ./graduate_home { GraduateHome }
import ./layout { Shell }
import ./overview { Overview }

view HomeScreen() at "/" in Shell {
  live me = await Server.account.me()
  live offer = await Server.checks.mine()

  if @me.is_recruiter {
    <Overview is_admin={@me.is_admin}/>
  } else {
    <GraduateHome name={@me.name} offer={@offer}/>
  }
}
