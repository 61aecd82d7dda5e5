import ../lesson
import ../rules/link { Unknown }
import ../words { shortened }

// Says so for each part of the address that can't be used.
pub view Notices() {
  if lesson.unknown != Unknown {} {
    <div class="notices">
      if lesson.unknown.traffic is some(value) {
        <Notice part="traffic" value={value} seen={lesson.scenario.title()}/>
      }
      if lesson.unknown.order is some(value) {
        <Notice part="order" value={value} seen="first come, first served"/>
      }
      if lesson.unknown.limit is some(value) {
        <Notice part="limit" value={value} seen="a limit of {lesson.limit}"/>
      }
    </div>
  }
}

view Notice(part: Str, value: Str, seen: Str) {
  <p class="notice alert warning" role="alert">
    <span>
      "This link asks for {part} “"
      <bdi>{shortened(value)}</bdi>
      "”, which doesn’t exist. You’re seeing {seen}."
    </span>
  </p>
}
