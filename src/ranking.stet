// Ranks threads by how many others wait behind them.
import ./dump { ThreadId }
import ./locks { Locks }
import ./waits

pub data Rank { id: ThreadId, waiting: Size }

// Threads that tie are in the order of their numbers.
pub fn rank_threads(locks: Locks) -> List<Rank> {
  claim result.size == locks.dump.threads.size
  claim every id, _ in locks.dump.threads {
    any rank in result { rank.id == id }
  }

  claim every rank in result { rank.waiting == waits.behind_thread(locks, rank.id).size }
  claim every i in 1..result.size { result[i - 1].waiting >= result[i].waiting }

  var ranks =
    locks.dump.threads.keys().map(id => Rank { id, waiting: waits.behind_thread(locks, id).size })
  ranks.sort_by(rank => (-rank.waiting, rank.id))
  ranks
}
