// Buttons that copy a link, to hand in an answer or to set an exercise.
import browser
import router

import ../lesson
import ../rules/link { Link }
import ../rules/order { Order }

type Outcome = nothing_yet | copied | refused(address: Text)

// `order` is the one that the verdict is about.
pub view Sharing(order: Order) {
  var outcome = Outcome.nothing_yet

  live exercise = Link.to(lesson.scenario, limit: lesson.limit)
  live answer = Link.to(lesson.scenario, order: order, limit: lesson.limit)

  // What was copied is out of date once the page shows something else.
  task forget_the_last_copy {
    restart on @answer

    copy_link.stop()
    @outcome = :nothing_yet
  }

  action copy_link(link: Link) {
    restart if running

    address = "{window.origin}{router.url.cut('#').0.cut('?').0}?{link.query()}"
    @outcome = :nothing_yet
    @outcome = if await Clipboard.write(address) { :copied } else { :refused(address) }
  }

  <div class="sharing toolbar">
    <button on.click={copy_link(@answer)}>"Copy my answer"</button>
    <button on.click={copy_link(@exercise)}>"Copy the exercise"</button>
    <span role="status">
      match @outcome {
        :nothing_yet => ""
        :copied => "Copied"
        :refused(_) => "This browser wouldn’t copy the link, so copy it from here."
      }
    </span>
    if @outcome is :refused(address) {
      <textarea readonly aria-label="Link to copy" value={address}></textarea>
    }
  </div>
}
