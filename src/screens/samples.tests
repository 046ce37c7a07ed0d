// The dumps that tests in several of this folder's files look at.
import ../freeze { Freeze }
import ../shorthand { loaded, loaded_bytes }

const freeze_1: [u8] = embed "../../samples/freeze-1.txt"
const freeze_2: [u8] = embed "../../samples/freeze-2.txt"
const kernel_log: [u8] = embed "../../samples/k.log"

pub fn first_sample() -> Freeze { loaded_bytes([freeze_1]) }

pub fn both_samples() -> Freeze { loaded_bytes([freeze_1, freeze_2]) }

pub fn log_sample() -> Freeze { loaded_bytes([kernel_log]) }

// Thread 1 is idle in both dumps, and thread 2 only in the first.
pub fn one_wakes() -> Freeze {
  loaded([
    "T(1,S); CT; C(f); T(2,S); CT; C(g); T(7,D); CT; C(h); "
      + "T(1,S); CT; C(f); T(2,R); CT; C(k); T(7,D); CT; C(h)",
  ])
}
