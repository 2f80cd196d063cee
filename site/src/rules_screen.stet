// How to play.
import ../../share/bedtime { hours_to_claim, hours_to_wait, vetoes_each }
import ./bedroom { Bedroom, Mood }
import ./layout { Shell }
import ./secret_views { patience_range, sleep_range }

view RulesScreen() at "/rules" in Shell {
  <title>"How to play"</title>
  <main class="flow">
    <hgroup>
      <h1>"How to play"</h1>
      <p>"It's eight o'clock. A host has made one of you the parent, and the other the toddler."</p>
    </hgroup>
    <div class="columns">
      <Outcome mood={:asleep} points={6} minutes={21} heading="The parent wins">
        "If the toddler falls asleep, even on the tenth treat."
      </Outcome>
      <Outcome mood={:gleeful} points={10} minutes={24} heading="The toddler wins">
        "By collecting ten treats and still being awake."
      </Outcome>
      <Outcome mood={:wailing} points={8} minutes={33} heading="You both lose">
        "If the parent's patience gets down to zero."
      </Outcome>
    </div>
    <div class="columns">
      <section>
        <h2>"Who knows what"</h2>
        <p><b>"The toddler"</b>" alone sees how many yawns each story, song and sip causes."</p>
        <p>
          <b>"The parent"</b>" alone sees their patience, which is dealt from {patience_range}."
        </p>
        <p><b>"Nobody"</b>" knows just when sleep comes. It's somewhere from {sleep_range}."</p>
        <p>"Say what you like. Bluffing is encouraged, and the secrets are never revealed."</p>
      </section>
      <section>
        <h2>"Bargaining"</h2>
        <p>"Take turns to offer a bundle of one to four different treats. The toddler starts."</p>
        <p>
          "Accept the latest offer and then make the next, or spend a veto to turn it down with a counter-offer. An offer that's turned down is gone."
        </p>
        <p>"Each treat can be had twice a night."</p>
      </section>
      <section>
        <h2>"When you agree"</h2>
        <p>"The treats are given in their listed order. After each one:"</p>
        <ol>
          <li>"Has patience run out? You both lose."</li>
          <li>"Is the toddler asleep? The parent wins."</li>
          <li>"If not, the toddler gets a point, and wins at ten."</li>
        </ol>
        <p><a class="button primary" href="/practice">"Try it against Teddy"</a></p>
      </section>
    </div>
    <div class="columns">
      <section>
        <h2>"Vetoes"</h2>
        <p>
          "You each start with {vetoes_each} vetoes, and never get one back. A counter-offer spends one. The first offer is free, and so is the one that you make after accepting."
        </p>
        <p>
          "With no veto left you can't counter: you accept, or give up. Nothing is ever accepted for you. Since you can't turn it down, an offer to you can then have only one or two treats."
        </p>
      </section>
      <section>
        <h2>"Practice"</h2>
        <p>
          "Practice has the same vetoes, but there's no giving up or claiming the win. Teddy sees only his own secret, takes a deal that suits him even when he has a veto, and never calls a duel off."
        </p>
        <p>
          "Once you've won or lost a duel, “Try the ending again” picks it up against Teddy from just before your last move, with the numbers that you can't see dealt again."
        </p>
      </section>
    </div>
    <div class="columns">
      <section>
        <h2>"Giving up"</h2>
        <p>
          "A duel is "
          <b>"under way"</b>
          " once each player has made a move, by offering or accepting."
        </p>
        <p>
          "From then on, either player may give up, whoever's turn it is, and the other wins. No treat is given, an open offer lapses, and the toddler keeps their points."
        </p>
        <p>"The chart counts it as won and lost, with no meltdown."</p>
      </section>
      <section>
        <h2>"Claiming the win"</h2>
        <p>
          "In a duel that's under way, you may claim the win once it's the other's move and {hours_to_claim} hours have passed since the last move. After {hours_to_wait} hours, you're both told when that will be."
        </p>
        <p>"Nothing happens by itself. Until the claim arrives, they can still move or give up."</p>
        <p>
          "It counts as if they had given up. These two are the only ways to win other than by treats."
        </p>
      </section>
      <section>
        <h2>"Calling off"</h2>
        <p>"Nobody wins or loses a duel that's called off. You can only call one off if:"</p>
        <ul>
          <li>"you're the host, and don't play;"</li>
          <li>"you're a player who isn't the host, and the duel isn't under way; or"</li>
          <li>
            "you're a player, it's the other's move, and {hours_to_wait} hours have passed since the last move, or since the start if there's been none."
          </li>
        </ul>
        <p>"If that has changed by the time you ask, the duel just goes on. It's never a loss."</p>
      </section>
    </div>
  </main>
}

view Outcome(mood: Mood, points: Int, minutes: Int, heading: Str, children: view()) {
  <div class="stack">
    <Bedroom mood={mood} points={points} minutes={minutes}/>
    <hgroup><h2>{heading}</h2><p>children()</p></hgroup>
  </div>
}
