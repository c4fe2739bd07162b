// What a trace is told to, whether it's parsed or generated, so that it needn't be held in memory.
import ./bitmap { Page }
import ./history { History }
import ./portions { Request }

// A pass's writes may come in any number of pieces.
pub trait Listener {
  spec page_count(self) -> Int
  spec history(self) -> History

  add_writes(edit self, writes: [Page])
    proved require every page in writes { page < @page_count() }
    claim @history() == (old self).history().with_writes(writes)
    claim @page_count() == (old self).page_count()

  // A plain harvest has no request.
  end_pass(edit self, request: Request?)
    proved require request is not some(partial) or partial.fits(@page_count())
    claim @history() == (old self).history().with_harvest(request)
    claim @page_count() == (old self).page_count()
}
