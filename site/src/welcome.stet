// What a visitor sees: what the circle is, and a way in.
import ./layout { Brand }
import ./sign_in { SignInForm }

pub view Welcome() {
  <main class="welcome">
    <header><Brand/></header>
    <div class="pitch">
      <h1>"One friend has a hunch. " <em>"Two friends have a point."</em></h1>
      <p>
        "A matchmaking circle with no swiping. You're only introduced to someone when a friend of yours and a friend of theirs have each, on their own, thought of the two of you."
      </p>
      <div class="notes">
        <figure class="note">
          <blockquote>"They both read the plaque on every bench."</blockquote>
          <figcaption>"A friend of yours"</figcaption>
        </figure>
        <figure class="note theirs">
          <blockquote>"I've never wanted to sit two people together more."</blockquote>
          <figcaption>"A friend of theirs"</figcaption>
        </figure>
      </div>
    </div>
    <SignInForm/>
    <ol>
      <Step title="Choose your matchmakers">
        "Write a short profile, and pick the friends who know you best."
      </Step>
      <Step title="They suggest in secret">
        "Each browses on your behalf. None of them sees what another has suggested."
      </Step>
      <Step title="You say yes or no">
        "When both sides agree, you read the two reasons. Two yeses, and you're in touch."
      </Step>
    </ol>
  </main>
}

view Step(title: Str, children: view()) { <li><h2>{title}</h2><p>children()</p></li> }
