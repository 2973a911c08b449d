// A ferry's connections and layups take turns, in the order that they signed in. Otherwise a new
// connection's first fix would make the rest of a backlog too old to count, and that rest would
// undo a layup. server/slots won't do, since it shares turns out among the callers' addresses.
must only panic explicitly  // A panic in a shared value would end the server.

import tasks

// A caller's right to wait for turns with a ferry. Later callers have higher numbers.
pub type Ticket { ferry: Text, number: Int }

pub fn sign_in(ferry: Str) -> Ticket { Ticket { ferry, number: Lines.next_number() } }

// The turn lasts until this is dropped.
pub unique type Turn { ferry: Text, number: Int } cleanup Lines.leave(ferry, number)

// Returns none if the wait is cut short.
pub fn Ticket.wait_for_turn(self, timeout: Duration) -> Turn? {
  claim if result is not none { last Lines.place_of(@ferry, @number) returned some(0) }

  Lines.join(@ferry, @number)
  turn = Turn { ferry: @ferry, number: @number }
  _ = moved.derive(@number).wait_until(timeout, () => Lines.place_of(@ferry, @number) == 0)
  if Lines.place_of(@ferry, @number) == 0 { turn } else { none }
}

// The numbers of the callers who want a turn with one ferry. The first has it.
type Line { numbers: List<Int> = [] }
  // **In order.** The others wait in the order that they signed in.
  claim every j in 1..@numbers.size {
    every i in 1..j { @numbers[i] <= @numbers[j] }
  }

fn Line.join(edit self, number: Int) {
  // Nobody loses a turn or a place.
  claim @numbers.first() == ((old @numbers).first() else number)
  claim every it: Int { @numbers.has(it) == (it == number or (old @numbers).has(it)) }

  var place = @numbers.size
  while place > 1 and @numbers[place - 1] > number { place -= 1 }
  @numbers.insert(place, number)
}

fn Line.leave(edit self, number: Int) {
  if @numbers.find(number) is some(place) { _ = @numbers.remove(place) }
}

// ## What the callers share

const moved = tasks.Notify.new()

shared port Lines = AllLines { next_number, join, place_of, leave }

default Lines = AllLines {}

// Only a ferry that has a token is ever given a line.
type AllLines { by_ferry: Map<Text, Line> = Map(), last_number: Int = 0 }

fn AllLines.next_number(edit self) -> Int {
  claim result == @last_number and result > old @last_number

  @last_number += 1
  @last_number
}

fn AllLines.join(edit self, ferry: Str, number: Int) {
  @by_ferry.get_or_insert(ferry, Line {}).join(number)
}

fn AllLines.place_of(self, ferry: Str, number: Int) -> Int? {
  (try @by_ferry.get(ferry)).numbers.find(number)
}

fn AllLines.leave(edit self, ferry: Str, number: Int) {
  edit line = @by_ferry.get(ferry) else return
  line.leave(number)
  if line.numbers.first() is some(next) { moved.derive(next).wake_all() }
}
