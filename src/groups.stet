// Folds the threads of a dump into groups that have the same stack.
import ./dump { Dump, Stack, ThreadId }

pub type Groups = Map<Stack, Set<ThreadId>>

// Every thread is in exactly one group: the one for its stack. No group is empty.
pub spec fn are_right(groups: Groups, dump: Dump) -> Bool {
  has_only_own_threads(groups, dump) and every id, thread in dump.threads {
    groups.get(thread.stack()) is some(members) and members.has(id)
  }
}

spec fn has_only_own_threads(groups: Groups, dump: Dump) -> Bool {
  every stack, members in groups {
    not members.is_empty() and every id in members {
      dump.threads.get(id) is some(thread) and thread.stack() == stack
    }
  }
}

pub fn group_by_stack(dump: Dump) -> Groups {
  claim are_right(result, dump)

  var groups: Groups = Map()
  for id, thread in dump.threads {
    invariant has_only_own_threads(groups, dump)

    groups.get_or_insert(thread.stack(), Set()).add(id)
  }

  groups
}

pub proof fn only_calls_and_locks_decide_groups(first: Dump, second: Dump, groups: Groups) {
  require first.has_same_calls_and_locks(second)
  claim are_right(groups, first) == are_right(groups, second)
}
