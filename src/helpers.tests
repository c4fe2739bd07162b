// Inputs that the tests of several modules need.
import ./bitmap { Page, PageCount }
import ./model { Step }
import ./recorder { Recorder, Recording }
import ./ring { SlotCount }
import ./sweep { Sweep }

pub fn record(steps: [Step], page_count: PageCount = 100, ring_slots: SlotCount = 2) -> Recording {
  var recorder = Recorder(page_count, ring_slots)
  model.tell(steps, edit recorder)
  recorder.finish()
}

// The same for passes that all end with a plain harvest, which are told as a generated trace is.
pub fn record_plain(
  passes: List<List<Page>>,
  page_count: PageCount = 100,
  ring_slots: SlotCount = 2,
) -> Recording {
  var recorder = Recorder(page_count, ring_slots)
  Sweep { page_count, passes }.tell(edit recorder)
  recorder.finish()
}

// A bit for each word that's nonzero.
pub fn summary_of(words: [u64]) -> List<u64> {
  var summary = List.filled(words.size / 64, u64(0))
  for index, word in words {
    if word != 0 { bitmap.set(edit summary, Page(index)) }
  }

  summary
}
