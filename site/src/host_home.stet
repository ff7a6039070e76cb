// The host's first screen, which has one number on it.
import ../../src/introductions
import ../../src/people
import ./parts { Heading }

pub view HostHome() {
  live count = Server.introductions.count()
  live accounts = Server.people.list()
  live waiting = @accounts?.count(it => it.status is :waiting) else 0

  <Heading title="The circle">"You keep the door. The friends do the rest."</Heading>
  if @waiting > 0 {
    <p class="alert warning">
      <a href="/people">"{@waiting.with_noun("person is", "people are")} waiting to be let in"</a>
    </p>
  }
  <div class="card tally">
    <img src="/logo.svg" alt=""/>
    if @count is some(count) {
      <strong>{count.with_commas()}</strong>
      <h2>
        if count == 1 { "introduction made" } else { "introductions made" }
      </h2>
    }
    <p class="muted">
      "That's all that a host is told. Who is single, who suggested whom and how they answered stay private."
    </p>
  </div>
}
