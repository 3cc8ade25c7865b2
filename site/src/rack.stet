// The records of the latest runs. Mine are the ones that the person at the page rode, and hers are
// the ones that she rode alone.
import json { Json }
import ./run { Record }

const group_size = 4

// A run on every frame wouldn't reach this in 100,000 years, so a higher number is damage. It has
// to be refused, or counting on from it could overflow.
const unreachable_number = 1_000_000_000_000_000

pub data Entry { key number: Int, record: Record }
Entry is Json

pub type Rack { mine: List<Entry>, hers: List<Entry> }
  claim is_group(@mine, true) and is_group(@hers, false)
  // allow(slow-guard): the claim above has already limited each group to four.
  claim every my in @mine {
    every her in @hers { my.number != her.number }
  }
  claim every method { only_newer_of_mine_displace(old @mine, @mine) }

pub Rack is Json

// A group has at most four runs, which are all mine or all hers, with the newest first.
fn is_group(entries: [Entry], is_mine: Bool) -> Bool {
  entries.size <= 4
    and entries.all(it => it.number >= 1 and it.record.is_mine == is_mine)
    and (every later in 0..entries.size {
      every earlier in 0..later { entries[earlier].number > entries[later].number }
    })
}

// A run of mine stays just as it was, until there are four newer ones of mine.
spec fn only_newer_of_mine_displace(before: [Entry], after: [Entry]) -> Bool {
  every entry in before {
    (any kept in after { identical(kept, entry) })
      or (after.size == 4 and (every newer in after { newer.number > entry.number }))
  }
}

pub fn Rack.new() -> Rack { Rack { mine: [], hers: [] } }

// Returns none if the text is damaged.
pub fn Rack.read(text: Str) -> Rack? {
  rack = try json.try_decode<Rack>(text)
  if rack.entries().all(it => it.number < unreachable_number) { rack } else { none }
}

pub fn Rack.entries(self) -> List<Entry> {
  claim identical(result, @mine + @hers)

  @mine + @hers
}

// The number of the run that's under way.
pub fn Rack.next_number(self) -> Int {
  claim every entry in @mine + @hers { entry.number < result }
  claim if (@mine + @hers).is_empty() {
    result == 1
  } else {
    any entry in @mine + @hers { result == entry.number + 1 }
  }

  max(@mine.first()?.number else 0, @hers.first()?.number else 0) + 1
}

pub fn Rack.add(edit self, take record: Record) {
  spec entry = Entry { number: old @next_number(), record: old record }
  claim if entry.record.is_mine {
    is_led_by(entry, old @mine, @mine) and identical(@hers, old @hers)
  } else {
    is_led_by(entry, old @hers, @hers) and identical(@mine, old @mine)
  }

  number = @next_number()
  edit group = if record.is_mine { @mine } else { @hers }
  group.insert(0, Entry { number, record })
  group.truncate(group_size)
}

// The newest run comes first, and then the three latest that were there before.
spec fn is_led_by(newest: Entry, before: [Entry], after: [Entry]) -> Bool {
  identical(after, [newest] + before[..min(before.size, 3)])
}
