import ../lesson
import ../words { shortened }

// Says so if the address asks for traffic that doesn't exist.
pub view Notice() {
  if lesson.linked.unknown.traffic is some(value) {
    <div class="notice">
      <p class="alert warning" role="alert">
        <span>
          "This link asks for traffic “"
          <bdi>{shortened(value)}</bdi>
          "”, which doesn’t exist. You’re seeing {lesson.linked.scenario.title()}."
        </span>
      </p>
    </div>
  }
}
