// The calls that are waiting for an engine.
import ./calls { CallKind }
import ./response { Ticket }

const kind_count = CallKind.all.size

// Each kind has its own queue, so that a pile of calls which no engine suits costs nothing to skip.
pub type Backlog { queues: [Deque<Ticket>; kind_count] }
  claim every at, queue in @queues { queue.all(ticket => Int(ticket.call.kind) == at) }

pub fn Backlog.new() -> Backlog { Backlog { queues: [Deque<Ticket>(); kind_count] } }
pub fn Backlog.queue(self, kind: CallKind) -> read Deque<Ticket> { @queues[Int(kind)] }
pub fn Backlog.count(self) -> Int { @queues.sum(queue => queue.size) }

pub fn Backlog.add(edit self, ticket: Ticket) {
  claim @count() == (old self).count() + 1

  @queues[Int(ticket.call.kind)].push_back(ticket)
}

// Takes the call that has waited longest, of those whose kind can be answered.
pub fn Backlog.take_oldest(edit self, answerable: [CallKind]) -> Ticket? {
  claim @count() == (old self).count() - if result is none { 0 } else { 1 }
  claim if result is some(ticket) { answerable.has(ticket.call.kind) }
  claim if result is none {
    every kind in answerable { @queue(kind).is_empty() }
  }

  oldest = try answerable
    .filter(kind => not @queue(kind).is_empty())
    .min_by(kind => @queue(kind)[0].call.made)
  @queues[Int(oldest)].pop_front()
}
