// A listener that keeps a whole trace, for the tests of what reads one.
import ./bitmap { Page, PageCount }
import ./history { History }
import ./traces { Listener, ParseError, Trace }

pub data Collector { trace: Trace, writes: List<Page> = [] }

pub fn Collector.new(page_count: PageCount) -> Collector {
  Collector { trace: Trace { page_count, passes: [] } }
}

pub Collector is Listener {
  spec fn page_count(self) -> Int { @trace.page_count }

  spec fn history(self) -> History {
    passes = @trace.passes.map(writes => history.Pass { writes, portion: none })
    History { passes, pending: @writes }
  }

  fn add_writes(edit self, writes: [Page]) { @writes.extend(writes) }
  fn end_pass(edit self) { @trace.passes.push(@writes.take()) }
}

pub type Outcome = accepted(Trace) | refused(ParseError)
