// How pages and the lines of the trace are put into words.
import ./buffer { Buffer, no_page }
import ./device { Event, Progress }
import ./header { Intent }

pub fn page_summary(page: Buffer) -> Text {
  if page.is_free {
    next = page.next_free()
    return if next == no_page { "free, the last" } else { "free, before page {next}" }
  }

  kind: Text = if page.is_leaf() { "leaf" } else { "branch at level {page.level}" }
  "{kind}, {page.count}/{page.capacity()} full"
}

pub fn buffer_event(buffer: Buffer, event: Event) -> Text {
  (name, number) = (buffer.name.name.upper_ascii(), buffer.number)
  match event {
    :loaded(place, is_sound) => {
      source: Text = if place is :slot(slot) {
        "slot {slot} for page {number}"
      } else {
        "page {number}"
      }

      "load    {name} <- {source} ({if is_sound { page_summary(buffer) } else { "damaged" }})"
    }
    :wrote(:slot(slot)) if number == no_page => "blank   {name} -> slot {slot}"
    :wrote(:slot(slot)) =>
      "stage   {name} -> slot {slot} for page {number} ({page_summary(buffer)})"
    :wrote(:home) => "install {name} -> page {number}"
  }
}

pub fn intent_event(intent: Intent, progress: Progress) -> Text {
  var steps = List<Text>()
  for slot, step in intent.steps[..intent.step_count] {
    steps.push("slot {slot} -> page {step.page}")
  }

  if steps.is_empty() { steps.push("no pages") }

  match progress {
    :declared => "intent  {intent.kind.name}: {steps.join(", ")}"
    :recovering => "recover {intent.kind.name}: {steps.join(", ")}"
    :finished => "done    {intent.kind.name}"
    :abandoned => "abandon {intent.kind.name}"
  }
}
