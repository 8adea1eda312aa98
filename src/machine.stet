// The jukebox: its whole state, and what one card does to it.
import ./cards { Action, Condition, Sensor }
import ./records { Rack, Record }

pub type Stop = played(Record) | played_nothing | off_left | off_right | out_of_cards

// Nothing outside this record affects what a card does, so equal machines have equal futures.
pub type Machine {
  pub readonly slots: List<Record?>,
  pub readonly arm: Size = 0,
  pub readonly hand: Record? = none,
  pub readonly next_card: Size = 0,
  pub readonly stop: Stop? = none,
} where arm < slots.size

pub spec fn Machine.copies_of(self, record: Record) -> Int {
  @slots.count(slot => slot == record) + Int(@hand == record)
}

pub fn Machine.new(rack: Rack) -> Machine {
  claim result.slots.size == rack.size and every i, record in rack { result.slots[i] == record }
  claim result.arm == 0 and result.hand is none and result.next_card == 0 and result.stop is none
  claim every record: Record {
    result.copies_of(record) == rack.count(other => other == record)
  }

  var slots = List<Record?>()
  for record in rack { slots.push(record) }
  Machine { slots }
}

fn Machine.senses(self, sensor: Sensor) -> Bool {
  front = @slots[@arm]
  match sensor {
    :sadder => front is some(record) and (@hand is not some(held) or record.sadness > held.sadness)
    :waltz => front is some(record) and record.is_waltz
    :gap => front is none
    :first => @arm == 0
    :last => @arm == @slots.size - 1
  }
}

fn Machine.meets(self, condition: Condition) -> Bool {
  match condition {
    :always => true
    :when(sensor) => @senses(sensor)
    :unless(sensor) => not @senses(sensor)
  }
}

// Returns the machine one card later. A machine that has stopped stays as it is.
pub fn Machine.step(take self, program: [Action<Size>]) -> Machine {
  // The arm never copies or loses a record.
  claim every record: Record { result.copies_of(record) == (old self).copies_of(record) }
  claim if old @stop is not none { result == old self }

  if @stop is not none { return self }
  action = program.get(@next_card) else return Machine { ..self, stop: :out_of_cards }
  @next_card += 1
  match action {
    :left => if @senses(:first) { @stop = :off_left } else { @arm -= 1 }
    :right => if @senses(:last) { @stop = :off_right } else { @arm += 1 }
    :swap => swap(edit @hand, edit @slots[@arm])
    :play => @stop = if @hand is some(record) { :played(record) } else { :played_nothing }
    :jump(target, condition) => if @meets(condition) { @next_card = target }
  }

  self
}

// The machine after this many steps. The claims about whole runs are stated with it.
pub spec fn after(program: [Action<Size>], rack: Rack, steps: Int) -> Machine {
  if steps <= 0 { Machine.new(rack) } else { after(program, rack, steps - 1).step(program) }
}

// Whatever the cards, and however long they run, each record is in just one slot or in the hand.
pub proof fn keeps_every_record(program: [Action<Size>], rack: Rack, steps: Int, record: Record) {
  claim after(program, rack, steps).copies_of(record) == Int(rack.has(record))
}
