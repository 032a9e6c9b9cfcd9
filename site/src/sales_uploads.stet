// What has become of each file of sales that was chosen. This outlasts the screen, since a file may
// finish while that isn't shown.
//
// `uploads.queue` has the files that are on their way or have failed. It forgets one that has been
// loaded, so those are remembered here.
import page { Files }
import uploads
import ../../src/sales
import ./owed_count

pub data Outcomes { loaded: List<Text>, failed: List<uploads.Entry> }

var loaded = List<Text>()

pub live outcomes = Outcomes {
  loaded: @loaded,
  failed: uploads.queue.filter(it => it.stage is :failed(_, _)),
}

pub live unsent = uploads.queue.filter(it => it.stage is not :failed(_, _))

// The unsent file whose turn it is. That's the first, unless another is being sent, since a file
// that's tried again keeps its place in the queue but not its turn.
pub live current =
  @unsent.first_where(it => it.name == uploads.sending.first()?.name) else @unsent.first()

// The page sends its mutations in turn, so files are loaded in the order that they were chosen.
pub action load(file: File) {
  overlap if running

  counts = await uploads.send(file, () => await Server.sales.load(file)) else return
  owed_count.refresh()
  @loaded.push(
    "Loaded {Files.name(file)}: {counts.new.with_commas()} new, {counts.changed.with_commas()} changed and {counts.unchanged.with_commas()} unchanged."
  )
}

// `seen` is what `outcomes` was at some point. Whatever has come or been tried again since stays.
pub fn clear(seen: Outcomes) {
  @loaded.remove_range(0, seen.loaded.size)
  for entry in seen.failed {
    if uploads.queue.has(entry) { uploads.cancel(entry.id) }
  }
}
