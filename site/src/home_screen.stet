// The first screen, which is different for a member, a host and someone who is waiting.
import icons
import ../../src/account
import ./host_home { HostHome }
import ./layout { Shell }
import ./member_home { MemberHome }
import ./parts { Empty }

view HomeScreen() at "/" in Shell {
  live me = await Server.account.me()

  match @me.standing {
    :member => <MemberHome/>
    :host => <HostHome/>
    :waiting | :removed => <Waiting/>
  }
}

view Waiting() {
  <Empty icon={icons.door_closed} title="You're on the doorstep">
    <p>
      "The host lets each person in by hand, so that profiles stay among friends. Tell them that you've joined, and we'll email you once you're in."
    </p>
  </Empty>
}
