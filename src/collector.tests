// A listener that keeps a whole trace, for the tests of what reads one.
import ./bitmap { Page, PageCount }
import ./history { History }
import ./listeners { Listener }
import ./model { Script, Step }
import ./portions { Request }
import ./traces { ParseError }

pub data Collector { script: Script, writes: List<Page> = [] }

pub fn Collector.new(page_count: PageCount) -> Collector {
  Collector { script: Script { page_count, steps: [] } }
}

pub Collector is Listener {
  spec fn page_count(self) -> Int { @script.page_count }

  spec fn history(self) -> History {
    passes = @script.steps.map(step => history.Pass { writes: step.writes, request: step.request })
    History { passes, pending: @writes }
  }

  fn add_writes(edit self, writes: [Page]) { @writes.extend(writes) }

  fn end_pass(edit self, request: Request?) {
    @script.steps.push(Step { writes: @writes.take(), request })
  }
}

pub type Outcome = accepted(Script) | refused(ParseError)
