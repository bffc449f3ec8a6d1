// Passes a plan between families, as a link or a file. Whatever replaces the plan can be undone.
import browser { window }
import codec
import json
import router
import widgets/dialog
import widgets/toasts
import ../rules/example
import ../rules/plan { Plan }
import ./saved
import ./selection
import ./yard

// The plan goes after the #, which a browser never sends to the site's host.
const link_prefix = "plan="

// A full plan is ten or twenty kilobytes.
const max_file_bytes = 1_000_000

pub action copy_link() {
  skip if running

  (page_address, _) = window.location.href.cut('#')
  link = "{page_address}#{link_prefix}{codec.base64_url(json.encode(yard.current))}"
  if await Clipboard.write(link) {
    toasts.show("Link copied. It holds the plan as it is now.", kind: :success)
  } else {
    toasts.show("This browser wouldn't copy the link. Save a file instead.", kind: :error)
  }
}

fn plan_in_link(encoded: Str) -> Plan? {
  json.try_decode<Plan>(try (try codec.from_base64_exact(encoded, codec.base64_url_safe)).utf8())
}

task watch_for_links {
  restart on router.fragment()

  if router.fragment().strip_prefix(link_prefix) is some(encoded) {
    open_link(plan_in_link(encoded))
  }
}

action open_link(found: Plan?) {
  queue if running

  // The link is taken out of the address, or a reload would open it over later work.
  router.replace("#")
  shared = found else return toasts.show("That link is damaged or cut short.", kind: :error)
  await adopt(shared, "Open the shared plan?")
}

pub fn save_file() {
  Files.download(File([json.encode(yard.current)], "play-yard.json"))
}

pub action open_file(file: File) {
  queue if running

  text = if Files.size(file) <= max_file_bytes { await Files.read_text(file) } else { none }
  opened = json.try_decode<Plan>(text else "")
    else return toasts.show("That file isn't a plan from this page.", kind: :error)

  await adopt(opened, "Open this file?")
}

// The yard's size and the supplies are kept, since those are likely still to be right.
pub action start_empty() {
  skip if running

  var empty = Plan("Our play yard", yard.current.width, yard.current.length)
  (empty.chart, empty.supplies) = (yard.current.chart, yard.current.supplies)
  await adopt(empty, "Start with an empty yard?")
}

pub action start_example() {
  skip if running

  await adopt(example.yard(), "Go back to the example?")
}

// There's no need to ask if no work would be lost.
fn adopt(found: Plan, question: Str) {
  // Lone parts are freed first, so that a plan which differs only by them needs no question and no
  // step to undo, and so that they're never stored.
  next = found.without_lone_parts()
  if yard.current != next and not saved.is_example {
    detail = "This replaces the plan that's saved in this browser."
    if not await dialog.confirm(
      question,
      detail: detail,
      accept: "Replace it",
      decline: "Keep mine",
    ) {
      return
    }
  }

  selection.select(none)
  saved.replace(next)
}
