// Other traffic to try, each with a question to talk over.
import ../lesson
import ../rules/scenario { Scenario, deal_count }
import ../rules/traffic { flight_count }
import ./jump { go_to_board }
import ./plane { Plane }

pub view Exercises() {
  <div class="exercises">
    <Exercise scenario={Scenario.morning}>
      "You’re flying Condor, and you got here first. What’s the largest limit that you’d call fair?"
    </Exercise>
    <Exercise scenario={Scenario.club}>
      "Does moving back always mean landing later? Try to save three minutes without delaying anyone."
    </Exercise>
    <Exercise scenario={Scenario.night}>
      "The gaps are the same as ever, but no limit saves a second. What’s holding the runway up?"
    </Exercise>
    <article class="scope dark">
      <h3>"Random traffic"</h3>
      <div class="fleet" aria-hidden="true">
        for slot in 0..flight_count key slot { <b>"?"</b> }
      </div>
      <p>
        "Get eight aircraft that you haven’t seen before. Guess who’ll be sent to the back before you look."
      </p>
      <button on.click={deal()}>"Deal new traffic"</button>
    </article>
  </div>
}

view Exercise(scenario: Scenario, children: view()) {
  <article class="scope dark">
    <h3>{scenario.title()}</h3>
    <div class="fleet">
      for flight in scenario.traffic().flights key flight.name { <Plane weight={flight.weight}/> }
    </div>
    <p>children()</p>
    <button on.click={start(scenario)}>
      if scenario == lesson.scenario {
        "Back to {scenario.title()}"
      } else {
        "Try {scenario.title()}"
      }
    </button>
  </article>
}

fn deal() {
  start(lesson.scenario.next_deal(1 + Random.below(deal_count)))
}

fn start(scenario: Scenario) {
  lesson.choose(scenario)
  go_to_board()
}
