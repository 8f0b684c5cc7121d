// Asks the coach whether to set a result aside, and then does.
import widgets/dialog
import widgets/toasts
import ../../src/review

pub view SetAsideButton(hit_id: Str, summary: Str) {
  <button
    class="small"
    aria-label="Set aside: {summary}"
    on.click={
      detail = "“{summary}” will stop counting, and they'll both see that. You can restore it under Results."
      if await dialog.confirm("Set this result aside?", detail: detail, accept: "Set it aside") {
        await Server.review.set_aside(hit_id)
        toasts.show("The result has been set aside.", kind: :success)
      }
    }
  >
    "Set aside"
  </button>
}
