// The essay. Its figures are in views/, and what they show comes from lesson.stet.
import site

import ./lesson
import ./views/answer { Answer }
import ./views/board { Board }
import ./views/challenge { Challenge }
import ./views/exercises { Exercises }
import ./views/jump { go_to_board }
import ./views/notice { Notices }
import ./views/opening { Opening }
import ./views/pair { PairFigure }
import ./views/prices { Prices }
import ./views/race { Race }

const config = site.Config { base: "./" }

view Page() {
  <Notices/>
  <Opening/>
  <main>
    <WakeSection/>
    <OrderSection/>
    <LimitSection/>
    <RaceSection/>
    <PriceSection/>
    <ClassroomSection/>
  </main>
}

view WakeSection() {
  <section>
    <h2>"The air remembers"</h2>
    <p>
      "Every wing leaves two tubes of swirling air behind it, called its "
      <em>"wake"</em>
      ". The heavier the aircraft, the harder they spin. The lighter the one that follows, the more easily they roll it over."
    </p>
    <p>
      "So controllers sort aircraft by weight, from a Light four-seater to a double-deck Super, and leave a gap that suits each pair. Swap these two, and watch what happens to it."
    </p>
    <PairFigure/>
    <p>
      "A gap still counts when another aircraft lands in the middle of it. Put a Medium between a Super and a Light, and the Light has to stay its full four minutes behind the Super."
    </p>
  </section>
}

view OrderSection() {
  <section>
    <h2>"You have the runway"</h2>
    <p>
      "Here come eight arrivals, listed in the order they could get here. That’s "
      <em>"first come, first served"</em>
      ". Each one lands as soon as it has arrived and is clear of the wake of every aircraft ahead of it."
    </p>
    <p>
      "The amber stripes are time when the runway is empty only because of wake. Find a small aircraft stuck behind a large one, and let it go first. Then watch the change pass down the line."
    </p>
    <Board/>
    <p class="small-print">
      "On a touch screen, rest a finger on a row to lift it. With a keyboard, go to a row’s handle, press Space, use the arrow keys, and press Space again."
    </p>
    <p>
      "Once you have an order that you like, press “+0:30” to make somebody late, and see whether your order survives. Turns go by ready time, so a late aircraft can lose its turn."
    </p>
    <p>
      "The runway is "
      <em>"idle"</em>
      " when it’s empty because the next aircraft in your order isn’t here yet. The last landing is always at 7:00, a minute for each earlier landing, plus the time lost to wake and the idle time."
    </p>
    <p>
      "Keep an eye on the "
      <em>"worst setback"</em>
      ". It’s the most time that any one aircraft loses in your order, against first come, first served. A faster runway can be good for nearly everyone, and still be hard on somebody."
    </p>
  </section>
}

view LimitSection() {
  <section>
    <h2>"Nobody moves too far"</h2>
    <p>
      "If speed were all that mattered, a busy runway would send its largest aircraft to the back, however early they came. Their crews have only so much fuel, and their passengers only so much patience."
    </p>
    <p>
      "So make everyone a promise: "
      <em>"you’ll land within a set number of places of your turn"</em>
      ". Planners call this constrained position shifting. See how fast you can make the runway while you keep that promise, and then look at the answer."
    </p>
    <Challenge/>
    if lesson.is_revealed { <Answer/> }
  </section>
}

view RaceSection() {
  <section>
    <h2>"Watch them land"</h2>
    <p>
      "Here are the same eight aircraft on each runway, at sixty times real speed. None flies any faster, and none cuts a gap short. Only the order differs."
    </p>
    <Race/>
  </section>
}

view PriceSection() {
  <section>
    <h2>"The price of a minute"</h2>
    <p>
      "A looser limit can never make the best order slower. But what does each extra place buy, and what does it cost whoever comes off worst?"
    </p>
    <Prices/>
    <p>
      "In busy traffic, the first place or two often buys most of the saving. After that, the runway tends to gain seconds while somebody loses minutes. Arithmetic can find the best order for any limit. Choosing the limit is a judgment about what’s fair."
    </p>
  </section>
}

view ClassroomSection() {
  <section>
    <h2>"For the classroom"</h2>
    <p>
      "Different traffic tells a different story. Pick one to start again with it. The page’s address keeps the traffic, your order and the limit, so everyone who opens your link sees the same."
    </p>
    <Exercises/>
    <p>
      "To set up a particular morning, or to ask what would happen if Condor were a Medium, press “Edit this traffic” "
      <button class="link" on.click={go_to_board()}>"by the timeline"</button>
      "."
    </p>
    <p class="small-print">
      "The gaps and the flights on this page are invented, and aren’t for operational use. Real spacing also depends on speed, wind, visibility and departures."
    </p>
  </section>
}
