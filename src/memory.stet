// Keeps count of the memory that connections may yet use, so that two can't both be promised the
// same room. The runtime would otherwise stop whichever of them next needed any.
import server/config

shared port Ledger = Promises { total, add, release }
default Ledger = Promises {}

type Promises { bytes: Map<u64, Size> = Map(), last_id: u64 = 0 }

fn Promises.total(self) -> Int { @bytes.values().sum() }

fn Promises.add(edit self, bytes: Size) -> Room {
  @last_id = @last_id +% 1
  @bytes[@last_id] = bytes
  Room { id: @last_id }
}

fn Promises.release(edit self, id: u64) { @bytes.swap_remove(id) }

// Memory that's set aside until this is dropped.
pub unique type Room { id: u64 } cleanup Ledger.release(id)

// Sets memory aside for work that has already been taken on.
pub fn set_aside(bytes: Size) -> Room { Ledger.add(bytes) }

// Sets memory aside if that leaves `spare` bytes free. The server runs on one core and this doesn't
// wait, so no other connection acts between the test and the promise.
pub fn set_aside_if_free(bytes: Size, spare: Int) -> Room? {
  if config.has_memory_for_growth(Ledger.total() + bytes + spare) { set_aside(bytes) } else { none }
}
