// One batch, from when it's queued until it ends. Other modules can't write its fields.
import bytes { Bytes }
import ./bottles { Bottle }

pub table Status | is_open: Bool {
  ready          | true  // It's waiting for its next pour.
}

pub type Batch {
  pub readonly serial: Size,  // its place in the queue
  pub readonly bottle: Bottle,
  pub readonly status: Status = :ready,
}

pub Batch is Bytes

pub fn Batch.new(serial: Size, take bottle: Bottle) -> Batch { Batch { serial, bottle } }
