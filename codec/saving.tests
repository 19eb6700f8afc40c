import ../tests/helpers/samples { every_minute }

data Cut {}

const all_codes: [u8; 6] = [11, 12, 13, 14, 15, 16]

// Each of these has one more byte of codes than the one before.
fn snapshot_number(number: Int) -> Snapshot {
  Snapshot {
    memory_size: 32,
    schedule: every_minute(),
    codes: all_codes[..number],
    ending: u32(number),
  }
}

fn number_in(store: [u8]) -> Int {
  snapshot = store_layout.open(store)
  expect snapshot == snapshot_number(snapshot.codes.size)
  snapshot.codes.size
}

// Returns the places that it wrote. The write with the index `cut` fails, and leaves `left`.
fn save_number(
  edit saver: Saver,
  edit store: List<u8>,
  number: Int,
  cut: Int? = none,
  left: u8 = 0,
) -> List<Int> {
  var places = List<Int>()
  Plan(saver, snapshot_number(number)).run(edit saver, (at, byte) => {
    if cut == places.size {
      store[at] = left
      fail Cut {}
    }

    store[at] = byte
    places.push(at)
  }) catch Cut {}

  places
}

fn blank() -> List<u8> { List.filled(store_layout.size_for(32), u8(255)) }

fn span(start: Int, end: Int) -> List<Int> { List.filled_by(end - start, i => start + i) }

test "the first save is inside two locks, and the next adds only new codes" {
  var saver = Saver(), store = blank()
  expect save_number(edit saver, edit store, 2)
    == [0, 65] + span(66, 68) + span(22, 42) + span(2, 22) + [1] + span(42, 66) + [0]
  expect number_in(store) == 2

  expect save_number(edit saver, edit store, 3) == [68] + span(2, 22) + [1] + span(22, 42)
  expect number_in(store) == 3 and store[2..22] == store[22..42]
}

test "a cut gives the old save before the selector is written, and the new one after" {
  var saver = Saver(), store = blank()
  _ = save_number(edit saver, edit store, 1)
  (cut, left) = (each(0..42), each(u8(0), 1, 254, 255))
  _ = save_number(edit saver, edit store, 2, cut, left)
  expect number_in(store) == if cut < 21 or (cut == 21 and left % 2 == 1) { 1 } else { 2 }
}

// The second cut comes before, at and after each write of the selector.
test "a second cut loses nothing, whether the first was resumed from or recording went on" {
  var saver = Saver(), store = blank()
  _ = save_number(edit saver, edit store, 1)
  _ = save_number(edit saver, edit store, 2, each(0, 1, 20, 21, 22, 41), each(u8(0), 255))
  var oldest = 1
  if each(true, false) {
    saver = Saver.resume(store, store_layout.open(store))
    oldest = number_in(store)
  }

  _ = save_number(edit saver, edit store, 3, each(0..44), each(u8(0), 255))
  expect oldest <= number_in(store) <= 3

  _ = save_number(edit saver, edit store, 4)
  expect number_in(store) == 4 and store[2..22] == store[22..42]
}

test "a first save that failed is made again in full" {
  var saver = Saver(), store = blank()
  _ = save_number(edit saver, edit store, 1, each(0..69), each(u8(0), 1, 255))
  expect save_number(edit saver, edit store, 2).size == 70
  expect number_in(store) == 2
}
