// A ferry's connections and layups take turns, in the order that they signed in. Otherwise a new
// connection's first fix would make the rest of a backlog too old to count, and that rest would
// undo a layup. server/slots won't do, since it shares turns out among the callers' addresses.
must only panic explicitly  // A panic in a shared value would end the server.

import tasks

// A caller's right to wait for turns with a ferry. It takes one as it signs in, so later callers
// have higher numbers.
pub type Ticket { ferry: Text, number: Int }

pub fn take_ticket(ferry: Str) -> Ticket { Ticket { ferry, number: Queues.next_number() } }

// A caller's place in its ferry's queue. It's given up by `leave` or by `refuse_those_behind`. One
// that's only dropped, as in a panic, also refuses those behind, since its sentences may be
// unsaved.
pub unique type Place { ferry: Text, number: Int } cleanup Queues.send_away(ferry, number)

pub fn Ticket.join_queue(self) -> Place {
  Queues.join(@ferry, @number)
  Place { ferry: @ferry, number: @number }
}

// Returns false if the wait is cut short, or the caller is sent away.
pub fn Place.wait_for_turn(self, timeout: Duration) -> Bool {
  claim result == last Queues.position(@ferry, @number) returned some(0)

  _ = moved.derive(@number)
    .wait_until(timeout, () => { Queues.position(@ferry, @number) is none | some(0) })

  Queues.position(@ferry, @number) == 0
}

// Lets those behind carry on, since this caller has no sentences waiting.
pub fn Place.leave(take self) {
  Queues.leave(@ferry, @number)
  @cancel_cleanup()
}

// Sends away those behind too, since this caller's sentences may be unsaved. A resend couldn't mend
// what they'd do if they went ahead.
pub fn Place.refuse_those_behind(take self) {
  Queues.send_away(@ferry, @number)
  @cancel_cleanup()
}

// The numbers of the callers who want a turn with one ferry. The first has it.
type Queue { numbers: List<Int> = [] }
  // **In order.** The others wait in the order that they signed in.
  claim every j in 1..@numbers.size {
    every i in 1..j { @numbers[i] <= @numbers[j] }
  }

fn Queue.join(edit self, number: Int) {
  // Nobody loses a turn or a place.
  claim @numbers.first() == ((old @numbers).first() else number)
  claim every it: Int { @numbers.has(it) == (it == number or (old @numbers).has(it)) }

  var place = @numbers.size
  while place > 1 and @numbers[place - 1] > number { place -= 1 }
  @numbers.insert(place, number)
}

fn Queue.leave(edit self, number: Int) {
  if @numbers.find(number) is some(place) { _ = @numbers.remove(place) }
}

// Removes this caller and all behind it, and returns their numbers.
fn Queue.cut_at(edit self, number: Int) -> List<Int> {
  // **Nobody goes ahead** of a caller that gives up. Only those who were in front of it are left.
  claim not @numbers.has(number) and @numbers + result == old @numbers
  claim result.is_empty() or result[0] == number

  @numbers.split_off(@numbers.find(number) else return [])
}

// ## What the callers share

const moved = tasks.Notify.new()

shared port Queues = AllQueues { next_number, join, position, leave, send_away }

default Queues = AllQueues {}

// Only a ferry that has a token is ever given a queue.
type AllQueues { by_ferry: Map<Text, Queue> = Map(), last_number: Int = 0 }

fn AllQueues.next_number(edit self) -> Int {
  claim result == @last_number and result > old @last_number

  @last_number += 1
  @last_number
}

fn AllQueues.join(edit self, ferry: Str, number: Int) {
  @by_ferry.get_or_insert(ferry, Queue {}).join(number)
}

fn AllQueues.position(self, ferry: Str, number: Int) -> Int? {
  (try @by_ferry.get(ferry)).numbers.find(number)
}

fn AllQueues.leave(edit self, ferry: Str, number: Int) {
  edit queue = @by_ferry.get(ferry) else return
  queue.leave(number)
  if queue.numbers.first() is some(next) { moved.derive(next).wake_all() }
}

fn AllQueues.send_away(edit self, ferry: Str, number: Int) {
  edit queue = @by_ferry.get(ferry) else return
  for refused in queue.cut_at(number) { moved.derive(refused).wake_all() }
}

// ## Terms for the claims

// The caller's last wait ended at the front of this ferry's queue, and it hasn't left since.
pub spec fn has_turn_with(ferry: Str) -> Bool {
  (last Place.wait_for_turn(place, _) returned true and place.ferry == ferry)
    and (after Place.leave(_) returned _ { Place.wait_for_turn called })
    and after Place.refuse_those_behind(_) returned _ { Place.wait_for_turn called }
}
